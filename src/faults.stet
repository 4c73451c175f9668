// The orders that held a seller back.
import ./badges { Badge }
import ./points { ClassifiedOrder, weight }
import ./score { Score, caution }

// Returns the orders that lost points, costliest first, and then newest first.
pub fn ranked(orders: [ClassifiedOrder]) -> List<ClassifiedOrder> {
  claim is_permutation(result, orders.filter(order => order.lost() > 0))
  claim result.sum(order => order.lost()) == Score.of(orders).lost

  orders
    .filter(order => order.lost() > 0)
    .sorted_by(order => (-order.lost(), order.age_in_days, order.id[..]))
}

spec fn reaches_if_shipped(score: Score, faults: [ClassifiedOrder], badge: Badge) -> Bool {
  earned = score.earned + faults.sum(order => weight(order.age_in_days))
  lost = score.lost - faults.sum(order => order.lost())
  100 * earned >= badge.percent * (earned + lost + caution)
}

// Returns the fewest of the first faults that would have reached the badge, had they been shipped
// on time, or none if all of them wouldn't do.
pub fn count_decisive(score: Score, faults: [ClassifiedOrder], badge: Badge) -> Size? {
  claim if result is some(count) {
    count <= faults.size and reaches_if_shipped(score, faults[..count], badge)
  }

  claim every fewer in 0..(result else faults.size + 1) {
    not reaches_if_shipped(score, faults[..fewer], badge)
  }

  var mended = score
  for count, fault in faults {
    if mended.reaches(badge) { return count }
    mended.earned += weight(fault.age_in_days)
    mended.lost -= fault.lost()
  }

  if mended.reaches(badge) { faults.size } else { none }
}

// Here `after` is `before` with its first listed faults shipped on time, and in any order. This
// scores it afresh, so it doesn't rely on the arithmetic above.
pub proof fn the_stated_count_is_exact(
  before: [ClassifiedOrder],
  listed: List<ClassifiedOrder>,
  shipped: Size,
  after: [ClassifiedOrder],
  badge: Badge,
  stated: Size?,
) {
  require ranked(before) == listed, shipped <= listed.size
  require count_decisive(Score.of(before), listed, badge) == stated
  require is_permutation(
    after,
    before.filter(order => order.lost() == 0)
      + listed[..shipped].map(order => ClassifiedOrder { ..order, outcome: :on_time })
      + listed[shipped..],
  )

  claim Score.of(after).reaches(badge) == (stated is some(count) and shipped >= count)

  faultless = before.filter(order => order.lost() == 0)
  first = listed[..shipped]
  rest = listed[shipped..]
  mended = first.map(order => ClassifiedOrder { ..order, outcome: :on_time })
  prove every order in listed { order.lost() > 0 and order.earned() == 0 }
  prove faultless.sum(order => order.earned()) == Score.of(before).earned
  prove faultless.sum(order => order.lost()) == 0
  prove mended.sum(order => order.earned()) == first.sum(order => weight(order.age_in_days))
  prove mended.sum(order => order.lost()) == 0
  prove rest.sum(order => order.earned()) == 0
  prove Score.of(after).earned
    == Score.of(before).earned + first.sum(order => weight(order.age_in_days))
  prove Score.of(after).lost == Score.of(before).lost - first.sum(order => order.lost())
  prove Score.of(after).reaches(badge) == reaches_if_shipped(Score.of(before), first, badge)

  // Shipping more of them can't lose the badge again.
  if stated is some(count) and count <= shipped {
    prove listed[..count].sum(order => order.lost()) <= first.sum(order => order.lost())
    prove listed[..count].sum(order => weight(order.age_in_days))
      <= first.sum(order => weight(order.age_in_days))
  }
}

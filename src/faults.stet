// The orders that held a seller back.
import ./badges { Badge }
import ./points { ClassifiedOrder }
import ./score { Score, caution }

// Returns the orders that lost points, costliest first, and then newest first.
pub fn ranked(orders: [ClassifiedOrder]) -> List<ClassifiedOrder> {
  claim is_permutation(result, orders.filter(order => order.lost() > 0))
  claim result.sum(order => order.lost()) == Score.of(orders).lost

  orders
    .filter(order => order.lost() > 0)
    .sorted_by(order => (-order.lost(), order.age_in_days, order.id[..]))
}

spec fn reaches_without(score: Score, faults: [ClassifiedOrder], badge: Badge) -> Bool {
  lost = score.lost - faults.sum(order => order.lost())
  100 * score.earned >= badge.percent * (score.earned + lost + caution)
}

// Returns how many of the first faults stand between the score and the badge, or none if the seller
// would miss it even with no faults.
pub fn count_decisive(score: Score, faults: [ClassifiedOrder], badge: Badge) -> Size? {
  claim if result is some(count) {
    count <= faults.size and reaches_without(score, faults[..count], badge)
  }

  claim every fewer in 0..(result else faults.size + 1) {
    not reaches_without(score, faults[..fewer], badge)
  }

  var rest = score
  for count, fault in faults {
    if rest.reaches(badge) { return count }
    rest.lost -= fault.lost()
  }

  if rest.reaches(badge) { faults.size } else { none }
}

// Here `after` is `before` with its first listed faults shipped on time, and in any order. This
// scores it afresh, so it doesn't rely on the arithmetic above.
pub proof fn the_stated_count_is_exact(
  before: [ClassifiedOrder],
  listed: List<ClassifiedOrder>,
  shipped: Size,
  after: [ClassifiedOrder],
  badge: Badge,
  stated: Size?,
) {
  require ranked(before) == listed, shipped <= listed.size
  require count_decisive(Score.of(before), listed, badge) == stated
  require is_permutation(
    after,
    before.filter(order => order.lost() == 0)
      + listed[..shipped].map(order => ClassifiedOrder { ..order, outcome: :on_time })
      + listed[shipped..],
  )

  claim Score.of(after).reaches(badge) == (stated is some(count) and shipped >= count)
}

// A seller's score, as an exact fraction of points, and the badge that it earns.
import ./badges { Badge }
import ./points { ClassifiedOrder }

// Every seller starts as if two of today's orders were late. That outweighs a few good orders, and
// hardly matters beside hundreds.
pub const caution = 6

// A list has room for 2^48 orders, and none is worth more than 6 points. So this rules out no
// seller, and shows that comparing scores can't overflow.
pub type Points = Int where 0 <= it <= 6 * (1 << 48)

// The fraction is earned / total().
pub data Score { earned: Points, lost: Points }

pub fn Score.of(orders: [ClassifiedOrder]) -> Score {
  claim result.earned == orders.sum(order => order.earned())
  claim result.lost == orders.sum(order => order.lost())

  Score { earned: orders.sum(order => order.earned()), lost: orders.sum(order => order.lost()) }
}

pub fn Score.total(self) -> Int { @earned + @lost + caution }

pub fn Score.reaches(self, badge: Badge) -> Bool { 100 * @earned >= badge.percent * @total() }

pub fn Score.badge(self) -> Badge {
  // A seller has a badge, or a better one, exactly when the fraction is at or above its bar.
  claim every badge: Badge {
    (result.percent >= badge.percent)
      == (100 * @earned >= badge.percent * (@earned + @lost + caution))
  }

  // These are README.md's numbers, so a slip in the bars or the caution can't change both sides.
  claim (result is :gold) == (@earned >= 19 * (@lost + 6))
  claim (result is :gold | :silver) == (@earned >= 9 * (@lost + 6))
  claim (result is not :no_badge) == (@earned >= 4 * (@lost + 6))

  if @reaches(:gold) { return :gold }
  if @reaches(:silver) { return :silver }
  if @reaches(:bronze) { :bronze } else { :no_badge }
}

// Returns the fewest new points that would reach the badge, which is 0 or less if it's reached now.
pub fn Score.points_to_reach(self, badge: Badge) -> Int {
  claim every more: Int {
    (100 * (@earned + more) >= badge.percent * (@earned + more + @lost + caution))
      == (more >= result)
  }

  // New points count both above and below the line.
  shortfall = badge.percent * @total() - 100 * @earned
  shortfall.ceil_div(100 - badge.percent)
}

pub fn Score.is_above(self, other: Score) -> Bool {
  claim result == not is_no_worse(other, self)

  i128(@earned) * other.total() > i128(other.earned) * @total()
}

// The score in tenths of a percent, for display.
pub fn Score.per_mille(self) -> Int {
  // It's rounded down, so it looks like enough for a badge only if it is.
  claim every badge: Badge { (result >= 10 * badge.percent) == @reaches(badge) }

  1000 * @earned / @total()
}

// The fraction isn't reduced, so that a seller can trace both numbers to their orders.
pub fn Score.fraction_text(self) -> Text { "{@earned}/{@total()}" }

pub fn Score.percent_text(self) -> Text { "{@per_mille() / 10}.{@per_mille() % 10}%" }

pub spec fn is_no_worse(after: Score, before: Score) -> Bool {
  after.earned * (before.earned + before.lost + caution)
    >= before.earned * (after.earned + after.lost + caution)
}

pub proof fn a_handful_of_orders_wins_nothing(orders: [ClassifiedOrder]) {
  claim if orders.size < 8 { Score.of(orders).badge() is :no_badge }
  claim if orders.size < 38 { Score.of(orders).badge() is not :gold }
}

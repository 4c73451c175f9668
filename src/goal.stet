// The way to a seller's next badge.
import ./badges { Badge }
import ./points
import ./score { Score }

pub data Goal { badge: Badge, good_orders: Int }

// Returns none for a seller who has the best badge.
pub fn next_goal(score: Score) -> Goal? {
  claim (result is none) == (score.badge() is :gold)
  claim if result is some(goal) { goal.good_orders >= 1 and score.badge().next() == goal.badge }

  badge = try score.badge().next()

  // A good order adds its weight both above and below the line, so this solves
  // 100 * (earned + n * weight) >= percent * (total + n * weight) for the least n.
  shortfall = badge.percent * score.total() - 100 * score.earned
  gain_per_order = (100 - badge.percent) * points.weight(0)
  Goal { badge, good_orders: shortfall.ceil_div(gain_per_order) }
}

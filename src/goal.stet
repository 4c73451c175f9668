// The way to a seller's next badge.
import ./badges { Badge }
import ./points
import ./score { Score }

pub data Goal { badge: Badge, good_orders: Int }

// Returns none for a seller who has the best badge.
pub fn next_goal(score: Score) -> Goal? {
  claim (result is none) == (score.badge() is :gold)
  claim if result is some(goal) { goal.good_orders >= 1 and score.badge().next() == goal.badge }

  badge = try score.badge().next()
  Goal { badge, good_orders: score.points_to_reach(badge).ceil_div(points.weight(0)) }
}

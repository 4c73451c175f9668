// The way to a seller's next badge.
import ./badges { Badge }
import ./points { ClassifiedOrder }
import ./score { Score }

pub data Goal { badge: Badge, good_orders: Int }

// Returns none for a seller who has the best badge.
pub fn next_goal(score: Score) -> Goal? {
  claim (result is none) == (score.badge() is :gold)
  claim if result is some(goal) { goal.good_orders >= 1 and score.badge().next() == goal.badge }

  badge = try score.badge().next()

  // A good order adds its weight both above and below the line, so this solves
  // 100 * (earned + n * weight) >= percent * (total + n * weight) for the least n.
  shortfall = badge.percent * score.total() - 100 * score.earned
  gain_per_order = (100 - badge.percent) * points.weight(0)
  Goal { badge, good_orders: shortfall.ceil_div(gain_per_order) }
}

// This scores the longer list afresh, so it doesn't rely on the algebra above.
pub proof fn the_stated_number_is_exact(
  before: [ClassifiedOrder],
  added: [ClassifiedOrder],
  after: [ClassifiedOrder],
  goal: Goal,
) {
  require next_goal(Score.of(before)) == goal
  require every order in added { order.outcome is :on_time and order.age_in_days == 0 }
  require after == before + added

  claim if added.size == goal.good_orders { Score.of(after).badge() == goal.badge }
  claim if added.size < goal.good_orders { Score.of(after).badge() == Score.of(before).badge() }

  prove added.sum(order => order.earned()) == 3 * added.size

  prove Score.of(after).earned == Score.of(before).earned + 3 * added.size
  prove Score.of(after).lost == Score.of(before).lost
  prove Score.of(after).reaches(goal.badge) == (added.size >= goal.good_orders)
}

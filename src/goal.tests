import ./helpers { classified, good_today }
import ./old_system { Outcome }

test "the next goal from each badge" {
  expect next_goal(Score { earned: 0, lost: 0 }) == Goal { badge: :bronze, good_orders: 8 }
  expect next_goal(Score { earned: 24, lost: 0 }) == Goal { badge: :silver, good_orders: 10 }
  expect next_goal(Score { earned: 113, lost: 0 }) == Goal { badge: :gold, good_orders: 1 }
  expect next_goal(Score { earned: 114, lost: 0 }) is none
}

test "the stated number earns the badge, and one fewer doesn't" (
  good: u8,
  others: List<(Outcome, u8)>,
) {
  before = good_today(good) + others.map(((outcome, age)) => classified(outcome, age))
  badge = Score.of(before).badge()
  if next_goal(Score.of(before)) is some(goal) {
    expect Score.of(before + good_today(goal.good_orders)).badge() == goal.badge
    expect Score.of(before + good_today(goal.good_orders - 1)).badge() == badge
  } else {
    expect badge == :gold
  }
}

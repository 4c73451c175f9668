import ./helpers { classified, good_today }
import ./old_system { Outcome }

fn fractions(forecast: Forecast, days: [Int]) -> Text {
  days.map(day => forecast.scores[day].fraction_text()).join(" ")
}

test "credits and faults age, and then drop out" {
  forecast = Forecast.of([classified(:on_time, 29), classified(:seller_cancelled, 0)], 90, 0)
  expect fractions(forecast, [0, 1, 30, 31, 60, 61, 90]) == "3/15 2/14 2/12 1/11 1/9 0/8 0/6"
}

test "an order that's due today or tomorrow is good from tomorrow, at its own age" {
  order = ClassifiedOrder {
    ..classified(:pending, 2),
    due_in_days: each(0, 1),
    courier_failed: each(false, true),
  }

  expect fractions(Forecast.of([order], 30, 0), [0, 1, 27, 28]) == "0/6 3/9 3/9 2/8"
}

test "an order that's due later counts for nothing until that day" {
  order = ClassifiedOrder { ..classified(:pending, 2), due_in_days: 6 }
  expect fractions(Forecast.of([order], 30, 0), [0, 1, 5, 6, 27, 28]) == "0/6 0/6 0/6 3/9 3/9 2/8"
}

test "a seller's own pace counts the last 30 days' orders that are prompt or not due yet" {
  counted = [classified(:on_time, 0), classified(:on_time, 29), classified(:pending, 1)]
  others = [classified(:on_time, 30), classified(:late), classified(:buyer_cancelled)]
  expect Forecast.of(counted[..] + others, 30, none).pace == 3
  expect Forecast.of(counted[..] + others, 30, 0).pace == 0
}

test "a last day on which the badge changes is shown once" {
  expect Forecast.of(good_today(8), 30, 0).days_to_show() == [0, 30]
  expect Forecast.of(good_today(8), 31, 0).days_to_show() == [0, 30, 31]
  expect Forecast.of([], 1, 0).days_to_show() == [0, 1]
}

test "the next badge may take no new orders, or more than --pace allows" {
  waiting = List.filled(8, classified(:pending))
  expect Forecast.of(waiting, 1, none).rising == Target { badge: :bronze, pace: 0 }

  cancelled = List.filled(5000, classified(:seller_cancelled))
  expect Forecast.of(cancelled, 1, none).rising == Target { badge: :bronze, pace: 1_200_240 }
}

test "each stated pace does what it says, as does a higher one, and a lower one doesn't" (
  good: List<(u8, u8)>,
  others: List<(Outcome, u8, u8)>,
  days: ForecastLength,
  more: u16,
) {
  var recent = others.map(((outcome, age, due)) => {
    ClassifiedOrder { ..classified(outcome, age % 90), due_in_days: due % 10 }
  })

  for (count, age) in good.first_items(4) {
    recent.append(List.filled(count, classified(:on_time, age % 90)))
  }

  stated = Forecast.of(recent, days, none)
  expect (stated.keeping is none) == (Score.of(recent).badge() is :no_badge)
  expect stated.rising?.badge == Score.of(recent).badge().next()
  for (wanted, first_day) in [(stated.keeping, 0), (stated.rising, Int(days))] {
    target = wanted else continue
    for pace in [target.pace / 2, max(target.pace - 1, 0), target.pace, target.pace + more] {
      tried = Forecast.of(recent, days, pace)
      expect tried.scores[first_day..].all(score => score.reaches(target.badge))
        == (pace >= target.pace)
      expect tried.keeping == stated.keeping and tried.rising == stated.rising
    }
  }
}

test "a missed deadline costs an order's weight today, unless the courier failed" {
  waiting = classified(:pending, 3)
  recent = good_today(8) + [waiting, ClassifiedOrder { ..waiting, courier_failed: true }]
  expect Forecast.of(recent, 30, none).if_late == Score { earned: 24, lost: 3 }
}

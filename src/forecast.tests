import ./helpers { classified, good_today }

fn fractions(forecast: Forecast, days: [Int]) -> Text {
  days.map(day => forecast.scores[day].fraction_text()).join(" ")
}

test "credits and faults age, and then drop out" {
  forecast = Forecast.of([classified(:on_time, 29), classified(:seller_cancelled, 0)], 90, 0)
  expect fractions(forecast, [0, 1, 30, 31, 60, 61, 90]) == "3/15 2/14 2/12 1/11 1/9 0/8 0/6"
}

test "an order that isn't due yet is good from tomorrow, at its own age" {
  order = ClassifiedOrder { ..classified(:pending, 2), courier_failed: each(false, true) }
  expect fractions(Forecast.of([order], 30, 0), [0, 1, 27, 28]) == "0/6 3/9 3/9 2/8"
}

test "a seller's own pace counts the last 30 days' orders that are prompt or not due yet" {
  counted = [classified(:on_time, 0), classified(:on_time, 29), classified(:pending, 1)]
  others = [classified(:on_time, 30), classified(:late), classified(:buyer_cancelled)]
  expect Forecast.of(counted[..] + others, 30, none).pace == 3
  expect Forecast.of(counted[..] + others, 30, 0).pace == 0
}

test "a last day on which the badge changes is shown once" {
  expect Forecast.of(good_today(8), 30, 0).days_to_show() == [0, 30]
  expect Forecast.of(good_today(8), 31, 0).days_to_show() == [0, 30, 31]
  expect Forecast.of([], 1, 0).days_to_show() == [0, 1]
}

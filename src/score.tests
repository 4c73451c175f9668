import ./helpers { classified, good_today }

test "an order's points fall with its age, and a cancellation costs double" {
  for (age, weight) in [(-1, 0), (0, 3), (29, 3), (30, 2), (59, 2), (60, 1), (89, 1), (90, 0)] {
    expect Score.of([classified(:on_time, age)]) == Score { earned: weight, lost: 0 }
    expect Score.of([classified(:late, age)]) == Score { earned: 0, lost: weight }
    expect Score.of([classified(:seller_cancelled, age)]) == Score { earned: 0, lost: 2 * weight }
  }
}

test "a courier's failure excuses a fault, and takes no credit away" {
  orders = [classified(:on_time), classified(:late), classified(:seller_cancelled)]
  excused = orders.map(order => ClassifiedOrder { ..order, courier_failed: true })
  expect Score.of(orders) == Score { earned: 3, lost: 9 }
  expect Score.of(excused) == Score { earned: 3, lost: 0 }
  expect excused.map(order => order.verdict().name).join(" ") == "good exempt exempt"
}

test "a new seller needs 8 good orders for bronze, 18 for silver and 38 for gold" {
  badges = [0, 7, 8, 17, 18, 37, 38].map(count => Score.of(good_today(count)).badge().name)
  expect badges.join(" ") == "no_badge no_badge bronze bronze silver silver gold"
}

test "a score that's just short of a bar isn't rounded up to it" {
  score = Score { earned: 94_999, lost: 4_995 }
  expect score.total() == 100_000 and score.per_mille() == 949 and score.badge() == :silver
  expect score.fraction_text() == "94999/100000" and score.percent_text() == "94.9%"
}

test "scores are compared exactly" {
  half = Score { earned: 6, lost: 0 }
  expect not half.is_above(Score { earned: 7, lost: 1 })
  expect Score { earned: 1_000_000_000_007, lost: 1_000_000_000_000 }.is_above(half)
}

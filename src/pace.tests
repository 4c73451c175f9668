import ./points

test "new orders come one at a time, once the pace has added up to one" {
  expect [0, 1, 4, 5, 8, 9].map(day => new_points(day, 7)) == [0, 0, 0, 3, 3, 6]
  expect new_points(90, 0) == 0
  expect new_points(1, 1_000_000) == 99_999
}

test "new orders age as any others do" {
  pace = each(0, 1, 7, 29, 30, 31, 129, 1_000_000)
  for day in 0..=90 {
    var expected = 0
    for placed_on in 1..=day {
      count = placed_on * pace / 30 - (placed_on - 1) * pace / 30
      expected += count * points.weight(day - placed_on)
    }

    expect new_points(day, pace) == expected
  }
}

test "the least pace is the first that a count from 0 comes to" (points: i8) {
  for day in 1..=90 {
    var pace = 0
    while new_points(day, pace) < points { pace += 1 }
    expect least_to_earn(points, day) == pace
  }
}

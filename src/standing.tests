// These start from the text of a file, and call the real Python module.
import ./goal
import ./helpers { day, header }
import ./old_system { UnknownYear }
import ./orders

fn score_of(rows: Str, today: Date) -> Score {
  Standing.of("a", orders.read_by_seller(header + rows)["a"], today).score
}

// They're placed on both sides of the cutoff, and shipped at once or at the last moment.
fn good_rows(count: Int, today: Date) -> Text {
  times = [("00:00", "00:00"), ("14:59:59", "23:59:59"), ("15:00", "15:00"), ("23:59", "23:59")]
  var rows = ""
  for number in 0..count {
    (placed, shipped) = times[number % times.size]
    rows += "new-{number},a,{today} {placed},{today} {shipped},,,\n"
  }

  rows
}

test "the promised orders earn the badge on every day, working or not, and one fewer doesn't" {
  set_time_limit(120s)
  for today in day("2024-01-01").through(day("2030-12-29")) {
    before = "1,a,{today} 09:00,,{today} 10:00,buyer,\n"
    promise = goal.next_goal(score_of(before, today)) else panic("there's a badge to earn")
    expect score_of(before + good_rows(promise.good_orders, today), today).badge() == promise.badge
    expect score_of(before + good_rows(promise.good_orders - 1, today), today).badge() == :no_badge
  }
}

test "good orders that are due in an unknown year refuse the run, and aren't scored by a guess" {
  today = day(each("2030-12-30", "2030-12-31"))
  expect score_of(good_rows(8, today), today) fails UnknownYear { year: 2031 }
}

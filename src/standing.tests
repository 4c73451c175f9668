// These start from the text of a file, and call the real Python module.
import ./goal
import ./helpers { day, first_known_year, header, last_known_year, unknown_year }
import ./old_system { UnknownYear }
import ./order_file

fn score_of(rows: Str, today: Date) -> Score {
  Standing.of("a", order_file.read_by_seller(header + rows)["a"], today).score
}

// They're placed on both sides of the cutoff, and shipped at once or at the last moment.
fn good_rows(count: Int, today: Date) -> Text {
  times = [("00:00", "00:00"), ("14:59:59", "23:59:59"), ("15:00", "15:00"), ("23:59", "23:59")]
  var rows = ""
  for number in 0..count {
    (placed, shipped) = times[number % times.size]
    rows += "new-{number},a,{today} {placed},{today} {shipped},,,\n"
  }

  rows
}

// True if an order that's placed late on this day is due after the last known year. It needs two
// more working days, and no holiday is at a year's end.
fn is_at_the_calendars_end(today: Date) -> Bool {
  today.year == last_known_year
    and today.through(day("{last_known_year}-12-31"))[1..].count(later => later.weekday() <= 5) < 2
}

fn known_days() -> List<Date> {
  day("{first_known_year}-01-01").through(day("{last_known_year}-12-31"))
}

test "the promised orders earn the badge on every day, working or not, and one fewer doesn't" {
  set_time_limit(120s)
  for today in known_days().filter(today => not is_at_the_calendars_end(today)) {
    before = "1,a,{today} 09:00,,{today} 10:00,buyer,\n"
    promise = goal.next_goal(score_of(before, today)) else panic("there's a badge to earn")
    expect score_of(before + good_rows(promise.good_orders, today), today).badge() == promise.badge
    expect score_of(before + good_rows(promise.good_orders - 1, today), today).badge() == :no_badge
  }
}

test "good orders that are due in an unknown year refuse the run, and aren't scored by a guess" {
  today = each(known_days().filter(is_at_the_calendars_end))
  expect score_of(good_rows(8, today), today) fails UnknownYear { year: unknown_year }
}

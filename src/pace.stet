// What new good orders earn, if they come at a steady pace. A pace is a number of orders per 30
// days.

// A day of a forecast, counted from today, which is day 0.
pub type DayOffset = Int where 0 <= it <= 90

// How many new orders have been placed in all, by the end of a day.
fn placed_by(day: Int, pace: Int) -> Int {
  if day > 0 { day * pace / 30 } else { 0 }
}

// For claims. forecast_rules.stet shows that this is what the new orders' weights add up to.
pub spec fn worth(day: Int, pace: Int) -> Int {
  opaque
  if day <= 30 { return 3 * (day * pace / 30) }
  if day <= 60 { return 3 * pace + 2 * ((day - 30) * pace / 30) }
  5 * pace + (day - 60) * pace / 30
}

pub proof fn a_higher_pace_is_worth_no_less(day: DayOffset, lower: Int, higher: Int) {
  require 0 <= lower <= higher

  claim 0 <= worth(day, lower) <= worth(day, higher)
}

// What all the new orders so far are worth on a day.
pub fn new_points(day: DayOffset, pace: Int) -> Int {
  require pace >= 0

  claim result == worth(day, pace)

  // Each starts with 3 points, and drops one at 30 days old and another at 60. None reaches 90.
  3 * placed_by(day, pace) - placed_by(day - 30, pace) - placed_by(day - 60, pace)
}

// Returns the least pace at which the new orders are worth this many points on a day after today.
pub fn least_to_earn(points: Int, day: DayOffset) -> Int {
  require day >= 1

  claim result >= 0
  claim every pace: Int {
    if pace >= 0 { (worth(day, pace) >= points) == (pace >= result) }
  }

  // At the high pace, tomorrow alone brings an order for each point.
  var low = 0, high = 30 * max(points, 0)
  while low < high {
    invariant 0 <= low <= high and worth(day, high) >= points
    invariant low == 0 or worth(day, low - 1) < points  // No lower pace will do.

    middle = low + (high - low) / 2
    if new_points(day, middle) >= points { high = middle } else { low = middle + 1 }
  }

  // A higher pace is worth no less, so the place where the search stopped decides every pace.
  prove every pace: Int {
    if pace >= 0 { (worth(day, pace) >= points) == (pace >= low) }
  }

  low
}

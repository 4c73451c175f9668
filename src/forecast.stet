// A seller's score on each of the coming days, if there are no new faults.
import ./badges { Badge }
import ./pace { Day, least_to_earn, new_points }
import ./points { ClassifiedOrder, Verdict, weight }
import ./score { Score }

// How far a forecast looks ahead.
pub type Days = Int where 1 <= it <= 90

// A badge, and the least pace that it takes.
pub data Target { badge: Badge, pace: Int }

pub data Forecast {
  pace: Int,
  scores: List<Score>,  // one for each day, from today to the last
  if_late: Score,       // today's, if all the orders that aren't due yet were late
  keeping: Target?,     // today's badge on every day, if there's one to keep
  rising: Target?,      // the next badge on the last day, if there's a higher one
}

// An order that isn't due yet is supposed to be shipped in time, and is good from tomorrow.
fn verdict_on(order: ClassifiedOrder, day: Day) -> Verdict {
  if day > 0 and order.verdict() is :not_due { :good } else { order.verdict() }
}

// The score on a day, if no new order comes.
fn aged_score(recent: [ClassifiedOrder], day: Day) -> Score {
  Score {
    earned: recent.sum(order => verdict_on(order, day).earns * weight(order.age_in_days + day)),
    lost: recent.sum(order => verdict_on(order, day).loses * weight(order.age_in_days + day)),
  }
}

fn with_new_orders(aged: Score, day: Day, pace: Int) -> Score {
  Score { earned: aged.earned + new_points(day, pace), lost: aged.lost }
}

fn own_pace(recent: [ClassifiedOrder]) -> Int {
  recent.count(order => 0 <= order.age_in_days < 30 and order.outcome is :on_time | :pending)
}

fn score_if_late(recent: [ClassifiedOrder]) -> Score {
  Score.of(recent.map(order => {
    if order.outcome is :pending { ClassifiedOrder { ..order, outcome: :late } } else { order }
  }))
}

// Returns the least pace that lifts a day's score to the badge.
fn pace_to_reach(badge: Badge, aged: Score, day: Day) -> Int {
  // New points count both above and below the line, so this solves
  // 100 * (earned + points) >= percent * (total + points) for the least number of them.
  shortfall = badge.percent * aged.total() - 100 * aged.earned
  least_to_earn(shortfall.ceil_div(100 - badge.percent), day)
}

// `aged` has a score for each day. A higher pace never lowers one, so the hardest day decides.
fn pace_to_keep(badge: Badge, aged: [Score]) -> Int {
  var pace = 0
  for day in 1..aged.size { pace = max(pace, pace_to_reach(badge, aged[day], day)) }
  pace
}

pub fn Forecast.of(recent: [ClassifiedOrder], days: Days, chosen_pace: Size?) -> Forecast {
  pace = chosen_pace else own_pace(recent)
  aged = List.filled_by(days + 1, day => aged_score(recent, day))
  badge = aged[0].badge()
  Forecast {
    pace,
    scores: List.filled_by(days + 1, day => with_new_orders(aged[day], day, pace)),
    if_late: score_if_late(recent),
    keeping: if badge is :no_badge {
      none
    } else {
      Target { badge, pace: pace_to_keep(badge, aged) }
    },
    rising: badge.next()
      .map(next => Target { badge: next, pace: pace_to_reach(next, aged[days], days) }),
  }
}

// Returns today, each day whose badge differs from the day before's, and the last day.
pub fn Forecast.days_to_show(self) -> List<Int> {
  var shown = List<Int>()
  for day, score in @scores {
    if day == 0 or day == @scores.size - 1 or score.badge() != @scores[day - 1].badge() {
      shown.push(day)
    }
  }

  shown
}

// A seller's score on each of the coming days, if there are no new faults.
import ./pace { Day, new_points }
import ./points { ClassifiedOrder, Verdict, weight }
import ./score { Score }

// How far a forecast looks ahead.
pub type Days = Int where 1 <= it <= 90

pub data Forecast {
  pace: Int,
  scores: List<Score>,  // one for each day, from today to the last
}

// An order that isn't due yet is supposed to be shipped in time, and is good from tomorrow.
fn verdict_on(order: ClassifiedOrder, day: Day) -> Verdict {
  if day > 0 and order.verdict() is :not_due { :good } else { order.verdict() }
}

// The score on a day, if no new order comes.
fn aged_score(recent: [ClassifiedOrder], day: Day) -> Score {
  Score {
    earned: recent.sum(order => verdict_on(order, day).earns * weight(order.age_in_days + day)),
    lost: recent.sum(order => verdict_on(order, day).loses * weight(order.age_in_days + day)),
  }
}

fn with_new_orders(aged: Score, day: Day, pace: Int) -> Score {
  Score { earned: aged.earned + new_points(day, pace), lost: aged.lost }
}

fn own_pace(recent: [ClassifiedOrder]) -> Int {
  recent.count(order => 0 <= order.age_in_days < 30 and order.outcome is :on_time | :pending)
}

pub fn Forecast.of(recent: [ClassifiedOrder], days: Days, chosen_pace: Size?) -> Forecast {
  pace = chosen_pace else own_pace(recent)
  aged = List.filled_by(days + 1, day => aged_score(recent, day))
  Forecast { pace, scores: List.filled_by(days + 1, day => with_new_orders(aged[day], day, pace)) }
}

// Returns today, each day whose badge differs from the day before's, and the last day.
pub fn Forecast.days_to_show(self) -> List<Int> {
  var shown = List<Int>()
  for day, score in @scores {
    if day == 0 or day == @scores.size - 1 or score.badge() != @scores[day - 1].badge() {
      shown.push(day)
    }
  }

  shown
}

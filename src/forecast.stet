// A seller's score on each of the coming days, if there are no new faults.
import ./badges { Badge }
import ./pace { DayOffset, least_to_earn, new_points, worth }
import ./points { ClassifiedOrder, Verdict, weight }
import ./score { Score }

// How many days a forecast looks ahead.
pub type ForecastLength = Int where 1 <= it <= 90

// A badge, and the least pace that it takes.
pub data Target { badge: Badge, pace: Int }

pub data Forecast {
  pace: Int,
  scores: List<Score>,  // one for each day, from today to the last
  if_late: Score,       // today's, if all the orders that aren't due yet were late
  keeping: Target?,     // today's badge on every day, if there's one to keep
  rising: Target?,      // the next badge on the last day, if there's a higher one
}

// For claims, these say what an order earns and loses on a day, and what a seller then has.

spec fn weight_at(age: Int) -> Int {
  if 0 <= age < 90 { 3 - age / 30 } else { 0 }
}

pub spec fn earns_on(order: ClassifiedOrder, day: Int) -> Int {
  is_good = order.outcome is :on_time
    or (order.outcome is :pending and day > 0 and day >= order.due_in_days)
  if is_good { weight_at(order.age_in_days + day) } else { 0 }
}

pub spec fn loses_on(order: ClassifiedOrder, day: Int) -> Int {
  if order.courier_failed { return 0 }
  match order.outcome {
    :late => weight_at(order.age_in_days + day)
    :seller_cancelled => 2 * weight_at(order.age_in_days + day)
    :on_time | :buyer_cancelled | :pending => 0
  }
}

pub spec fn earned_on(recent: [ClassifiedOrder], day: Int) -> Int {
  recent.sum(order => earns_on(order, day))
}

pub spec fn lost_on(recent: [ClassifiedOrder], day: Int) -> Int {
  recent.sum(order => loses_on(order, day))
}

spec fn is_enough(pace: Int, badge: Badge, aged: Score, day: Int) -> Bool {
  earned = aged.earned + worth(day, pace)
  100 * earned >= badge.percent * (earned + aged.lost + 6)
}

// An order that isn't due yet is supposed to be shipped on its last day. It's good from then, or
// from tomorrow if that's today.
fn verdict_on(order: ClassifiedOrder, day: DayOffset) -> Verdict {
  verdict = order.verdict()
  if verdict is :not_due and day >= max(order.due_in_days, 1) { :good } else { verdict }
}

// The score on a day, if no new order comes.
fn aged_score(recent: [ClassifiedOrder], day: DayOffset) -> Score {
  claim result.earned == earned_on(recent, day) and result.lost == lost_on(recent, day)

  Score {
    earned: recent.sum(order => verdict_on(order, day).earns * weight(order.age_in_days + day)),
    lost: recent.sum(order => verdict_on(order, day).loses * weight(order.age_in_days + day)),
  }
}

fn with_new_orders(aged: Score, day: DayOffset, pace: Int) -> Score {
  Score { earned: aged.earned + new_points(day, pace), lost: aged.lost }
}

fn own_pace(recent: [ClassifiedOrder]) -> Int {
  recent.count(order => 0 <= order.age_in_days < 30 and order.outcome is :on_time | :pending)
}

fn score_if_late(recent: [ClassifiedOrder]) -> Score {
  Score.of(recent.map(order => {
    if order.outcome is :pending { ClassifiedOrder { ..order, outcome: :late } } else { order }
  }))
}

// Returns the least pace that lifts a day's score to the badge.
fn pace_to_reach(badge: Badge, aged: Score, day: DayOffset) -> Int {
  require day >= 1

  claim result >= 0
  claim every pace: Int {
    if pace >= 0 { is_enough(pace, badge, aged, day) == (pace >= result) }
  }

  least_to_earn(aged.points_to_reach(badge), day)
}

// `aged` has a score for each day. A higher pace never lowers one, so the hardest day decides.
fn pace_to_keep(badge: Badge, aged: [Score]) -> Int {
  claim result >= 0
  claim every pace: Int {
    if pace >= 0 {
      (every day in 1..aged.size { is_enough(pace, badge, aged[day], day) }) == (pace >= result)
    }
  }

  var least = 0
  for day in 1..aged.size { least = max(least, pace_to_reach(badge, aged[day], day)) }

  least
}

// True if the seller has the badge on that day, or a better one.
pub spec fn has_on(recent: [ClassifiedOrder], badge: Badge, day: Int, pace: Int) -> Bool {
  earned = earned_on(recent, day) + worth(day, pace)
  100 * earned >= badge.percent * (earned + lost_on(recent, day) + 6)
}

pub fn Forecast.of(
  recent: [ClassifiedOrder],
  days: ForecastLength,
  chosen_pace: Size?,
) -> Forecast {
  claim result.pace
    == (chosen_pace else recent.count(
      order => 0 <= order.age_in_days <= 29 and order.outcome is :on_time | :pending
    ))
  claim result.scores.size == days + 1 and result.scores[0] == Score.of(recent)
  claim every day, score in result.scores {
    score.earned == earned_on(recent, day) + worth(day, result.pace)
      and score.lost == lost_on(recent, day)
  }

  claim result.if_late.earned == Score.of(recent).earned
  claim result.if_late.lost == recent.sum(order => {
    is_at_risk = order.outcome is :pending and not order.courier_failed
    if is_at_risk { weight_at(order.age_in_days) } else { order.lost() }
  })

  claim result.keeping?.badge
    == if Score.of(recent).badge() is :no_badge { none } else { Score.of(recent).badge() }
  claim if result.keeping is some(target) {
    target.pace >= 0 and every pace: Int {
      if pace >= 0 {
        (every day in 0..=days { has_on(recent, target.badge, day, pace) }) == (pace >= target.pace)
      }
    }
  }

  claim result.rising?.badge == Score.of(recent).badge().next()
  claim if result.rising is some(target) {
    target.pace >= 0 and every pace: Int {
      if pace >= 0 {
        has_on(recent, target.badge, days, pace) == (pace >= target.pace)
      }
    }
  }

  pace = chosen_pace else own_pace(recent)
  aged = List.filled_by(days + 1, day => aged_score(recent, day))
  badge = aged[0].badge()
  Forecast {
    pace,
    scores: List.filled_by(days + 1, day => with_new_orders(aged[day], day, pace)),
    if_late: score_if_late(recent),
    keeping: if badge is :no_badge {
      none
    } else {
      Target { badge, pace: pace_to_keep(badge, aged) }
    },
    rising: badge.next()
      .map(next => Target { badge: next, pace: pace_to_reach(next, aged[days], days) }),
  }
}

// Returns today, each day whose badge differs from the day before's, and the last day.
pub fn Forecast.days_to_show(self) -> List<Int> {
  claim every at in 1..result.size { result[at - 1] < result[at] }
  claim every day in result { 0 <= day < @scores.size }
  claim every day, score in @scores {
    result.has(day)
      == (day == 0 or day == @scores.size - 1 or score.badge() != @scores[day - 1].badge())
  }

  var shown = List<Int>()
  for day, score in @scores {
    if day == 0 or day == @scores.size - 1 or score.badge() != @scores[day - 1].badge() {
      shown.push(day)
    }
  }

  shown
}

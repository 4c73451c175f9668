// A forecast's rules. Two compare it with another forecast, and two with a run on a later day.
import time { Date }
import ./forecast { Forecast, ForecastLength, earned_on, earns_on, loses_on, lost_on }
import ./old_system { Outcome }
import ./orders { Order }
import ./pace { DayOffset, a_higher_pace_is_worth_no_less, worth }
import ./points { ClassifiedOrder }
import ./rules { earns, is_scored, loses, the_score_adds_up_the_given_orders }
import ./score { Score, is_no_worse }
import ./standing { Standing }

// In the first two, the forecasts have the same options, and the orders may be in any order.

pub proof fn faultless_orders_never_lower_a_forecast(
  recent: [ClassifiedOrder],
  added: [ClassifiedOrder],
  longer: [ClassifiedOrder],
  days: ForecastLength,
  chosen_pace: Size?,
  before: Forecast,
  after: Forecast,
  day: DayOffset,
) {
  require is_permutation(longer, recent + added), day <= days
  require every order in added { order.outcome is :on_time | :buyer_cancelled | :pending }
  require Forecast.of(recent, days, chosen_pace) == before
  require Forecast.of(longer, days, chosen_pace) == after

  claim is_no_worse(after.scores[day], before.scores[day])
  claim after.scores[day].badge().percent >= before.scores[day].badge().percent

  // The added orders may raise the seller's own pace.
  prove 0 <= before.pace <= after.pace

  a_higher_pace_is_worth_no_less(day, before.pace, after.pace)
  prove earned_on(longer, day) >= earned_on(recent, day)
  prove lost_on(longer, day) == lost_on(recent, day)
}

pub proof fn exempt_orders_change_no_forecast(
  recent: [ClassifiedOrder],
  added: [ClassifiedOrder],
  longer: [ClassifiedOrder],
  days: ForecastLength,
  chosen_pace: Size?,
  before: Forecast,
  after: Forecast,
) {
  require is_permutation(longer, recent + added)
  require every order in added {
    order.courier_failed and order.outcome is :late | :seller_cancelled
  }

  require Forecast.of(recent, days, chosen_pace) == before
  require Forecast.of(longer, days, chosen_pace) == after

  claim after == before

  prove added.count(order => 0 <= order.age_in_days <= 29 and order.outcome is :on_time | :pending)
    == 0
  prove after.pace == before.pace
  prove every day in 0..=days {
    earned_on(longer, day) == earned_on(recent, day)
      and lost_on(longer, day) == lost_on(recent, day)
  }

  prove after.scores == before.scores
  prove after.if_late == before.if_late
  prove after.keeping == before.keeping
  prove after.rising == before.rising
}

spec fn placed_within(added: [Order], today: Date, days: Int) -> Int {
  opaque
  added.count(order => -order.age_in_days(today) <= days)
}

// True if these good orders were placed after today, at this pace, until `day` days had passed.
spec fn came_at_pace(
  added: [Order],
  today: Date,
  day: Int,
  pace: Int,
  outcome_of: fn(Order) -> Outcome,
) -> Bool {
  (every order in added {
    outcome_of(order) is :on_time and 1 <= -order.age_in_days(today) <= day
  }) and every k in 0..=day { placed_within(added, today, k) == k * pace / 30 }
}

proof fn new_orders_earn_their_worth(
  added: [Order],
  today: Date,
  later: Date,
  day: DayOffset,
  pace: Int,
  outcome_of: fn(Order) -> Outcome,
) {
  require later.day_number() == today.day_number() + day, pace >= 0
  require came_at_pace(added, today, day, pace, outcome_of)

  claim added.sum(order => earns(order, outcome_of(order), later)) == worth(day, pace)
  claim added.sum(order => loses(order, outcome_of(order), later)) == 0

  // Each has 3 points, less one if it's 30 days old, and another if it's 60.
  placed = placed_within(added, today, day)
  a_month_old = placed_within(added, today, max(day - 30, 0))
  two_months_old = placed_within(added, today, max(day - 60, 0))
  prove added.sum(order => earns(order, outcome_of(order), later))
    == 3 * placed - a_month_old - two_months_old
}

// Today's run: a seller's recent orders, and the forecast that was made from them.
pub spec data FirstRun {
  today: Date,
  recent: List<ClassifiedOrder>,
  days: ForecastLength,
  chosen_pace: Size?,
  told: Forecast,
}

// A run on a later day of the forecast. Its file has three kinds of orders, in any order.
pub spec data LaterRun {
  date: Date,
  day: DayOffset,
  file: List<Order>,
  settled: List<Order>,  // the first run's recent orders, with whatever has happened to them since
  expired: List<Order>,  // those that were too old already
  added: List<Order>,    // the new ones
  standing: Standing,
}

// True if all went as the forecast supposes, except that an order that wasn't due yet may have been
// shipped before its "Ship by" day. `outcome_of` stands for the old system on the later day.
spec fn went_as_supposed(
  first: FirstRun,
  later: LaterRun,
  outcome_of: fn(Order) -> Outcome,
) -> Bool {
  1 <= later.day <= first.days
    and later.date.day_number() == first.today.day_number() + later.day
    and is_permutation(later.file, later.settled + later.expired + later.added)
    and is_scored(later.standing, later.file, later.date, outcome_of)
    and later.settled.size == first.recent.size
    and (every at, order in first.recent {
      later.settled[at].age_in_days(first.today) == order.age_in_days
        and later.settled[at].courier_failed == order.courier_failed
        and if order.outcome is :pending {
          outcome_of(later.settled[at]) is :on_time
            or (outcome_of(later.settled[at]) is :pending and later.day < order.due_in_days)
        } else {
          outcome_of(later.settled[at]) == order.outcome
        }
    })
    and (every order in later.expired { order.age_in_days(first.today) >= 90 })
    and came_at_pace(later.added, first.today, later.day, first.told.pace, outcome_of)
}

// So the later run loses just what was forecast, and only the settled orders' credit is left open.
proof fn the_later_score_adds_up(
  first: FirstRun,
  later: LaterRun,
  outcome_of: fn(Order) -> Outcome,
) {
  require Forecast.of(first.recent, first.days, first.chosen_pace) == first.told
  require went_as_supposed(first, later, outcome_of)

  claim later.standing.score.earned
    == later.settled.sum(order => earns(order, outcome_of(order), later.date))
      + worth(later.day, first.told.pace)
  claim later.standing.score.lost == first.told.scores[later.day].lost

  the_score_adds_up_the_given_orders(later.standing, later.file, later.date, outcome_of)
  new_orders_earn_their_worth(
    later.added, first.today, later.date, later.day, first.told.pace, outcome_of,
  )
  prove later.expired.sum(order => earns(order, outcome_of(order), later.date)) == 0
  prove later.expired.sum(order => loses(order, outcome_of(order), later.date)) == 0

  (recent, settled) = (first.recent, later.settled)
  prove every at, order in recent {
    loses(settled[at], outcome_of(settled[at]), later.date) == loses_on(order, later.day)
  }

  prove settled.sum(order => loses(order, outcome_of(order), later.date))
    == recent.sum(order => loses_on(order, later.day))
}

pub proof fn shipping_by_the_deadlines_keeps_up_with_the_forecast(
  first: FirstRun,
  later: LaterRun,
  outcome_of: fn(Order) -> Outcome,
) {
  require Forecast.of(first.recent, first.days, first.chosen_pace) == first.told
  require went_as_supposed(first, later, outcome_of)

  claim is_no_worse(later.standing.score, first.told.scores[later.day])
  claim later.standing.score.badge().percent >= first.told.scores[later.day].badge().percent

  the_later_score_adds_up(first, later, outcome_of)
  (recent, settled) = (first.recent, later.settled)

  // An order that's shipped early only earns sooner.
  prove every at, order in recent {
    earns(settled[at], outcome_of(settled[at]), later.date) >= earns_on(order, later.day)
  }

  prove settled.sum(order => earns(order, outcome_of(order), later.date))
    >= recent.sum(order => earns_on(order, later.day))
  prove later.standing.score.earned >= first.told.scores[later.day].earned
}

// If no order is shipped before its "Ship by" day, either, the forecast is exact.
pub proof fn the_forecast_comes_true(
  first: FirstRun,
  later: LaterRun,
  outcome_of: fn(Order) -> Outcome,
) {
  require Forecast.of(first.recent, first.days, first.chosen_pace) == first.told
  require went_as_supposed(first, later, outcome_of)
  require every at, order in first.recent {
    if order.outcome is :pending and later.day < order.due_in_days {
      outcome_of(later.settled[at]) is :pending
    }
  }

  claim later.standing.score == first.told.scores[later.day]

  the_later_score_adds_up(first, later, outcome_of)
  (recent, settled) = (first.recent, later.settled)

  // Each order earns just what was forecast for it.
  prove every at, order in recent {
    earns(settled[at], outcome_of(settled[at]), later.date) == earns_on(order, later.day)
  }

  prove settled.sum(order => earns(order, outcome_of(order), later.date))
    == recent.sum(order => earns_on(order, later.day))
}

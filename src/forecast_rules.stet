// A forecast's rules. Two compare it with another forecast, and two with a run on a later day.
import time { Date }
import ./forecast { Days, Forecast, earned_on, earns_on, loses_on, lost_on }
import ./old_system { Outcome }
import ./orders { Order }
import ./pace { Day, a_higher_pace_is_worth_no_less, worth }
import ./points { ClassifiedOrder }
import ./rules { earns, is_scored, loses, the_score_adds_up_the_given_orders }
import ./score { Score, is_no_worse }
import ./standing { Standing }

// In the first two, the forecasts have the same options, and the orders may be in any order.

pub proof fn faultless_orders_never_lower_a_forecast(
  recent: [ClassifiedOrder],
  added: [ClassifiedOrder],
  longer: [ClassifiedOrder],
  days: Days,
  chosen_pace: Size?,
  before: Forecast,
  after: Forecast,
  day: Day,
) {
  require is_permutation(longer, recent + added), day <= days
  require every order in added { order.outcome is :on_time | :buyer_cancelled | :pending }
  require Forecast.of(recent, days, chosen_pace) == before
  require Forecast.of(longer, days, chosen_pace) == after

  claim is_no_worse(after.scores[day], before.scores[day])
  claim after.scores[day].badge().percent >= before.scores[day].badge().percent

  prove 0 <= before.pace <= after.pace

  a_higher_pace_is_worth_no_less(day, before.pace, after.pace)
  prove earned_on(longer, day) >= earned_on(recent, day)
  prove lost_on(longer, day) == lost_on(recent, day)
  prove after.scores[day].earned >= before.scores[day].earned
    and after.scores[day].lost == before.scores[day].lost
}

pub proof fn exempt_orders_change_no_forecast(
  recent: [ClassifiedOrder],
  added: [ClassifiedOrder],
  longer: [ClassifiedOrder],
  days: Days,
  chosen_pace: Size?,
  before: Forecast,
  after: Forecast,
) {
  require is_permutation(longer, recent + added)
  require every order in added {
    order.courier_failed and order.outcome is :late | :seller_cancelled
  }

  require Forecast.of(recent, days, chosen_pace) == before
  require Forecast.of(longer, days, chosen_pace) == after

  claim after == before

  prove added.count(order => 0 <= order.age_in_days <= 29 and order.outcome is :on_time | :pending)
    == 0
  prove after.pace == before.pace
  prove Score.of(longer) == Score.of(recent)
  prove every day in 0..=days {
    earned_on(longer, day) == earned_on(recent, day)
      and lost_on(longer, day) == lost_on(recent, day)
  }

  prove after.scores == before.scores
  prove after.if_late == before.if_late
  prove after.keeping == before.keeping
  prove after.rising == before.rising
}

spec fn placed_within(added: [Order], today: Date, days: Int) -> Int {
  opaque
  added.count(order => -order.age_in_days(today) <= days)
}

// True if these good orders were placed after today, at this pace, until `day` days had passed.
spec fn came_at_pace(
  added: [Order],
  today: Date,
  day: Int,
  pace: Int,
  outcome_of: fn(Order) -> Outcome,
) -> Bool {
  (every order in added {
    outcome_of(order) is :on_time and 1 <= -order.age_in_days(today) <= day
  }) and every k in 0..=day { placed_within(added, today, k) == k * pace / 30 }
}

proof fn new_orders_earn_their_worth(
  added: [Order],
  today: Date,
  later: Date,
  day: Day,
  pace: Int,
  outcome_of: fn(Order) -> Outcome,
) {
  require later.day_number() == today.day_number() + day, pace >= 0
  require came_at_pace(added, today, day, pace, outcome_of)

  claim added.sum(order => earns(order, outcome_of(order), later)) == worth(day, pace)
  claim added.sum(order => loses(order, outcome_of(order), later)) == 0

  // Each has 3 points, less one if it's 30 days old, and another if it's 60.
  placed = placed_within(added, today, day)
  a_month_old = placed_within(added, today, max(day - 30, 0))
  two_months_old = placed_within(added, today, max(day - 60, 0))
  prove added.sum(order => earns(order, outcome_of(order), later))
    == 3 * placed - a_month_old - two_months_old
}

// The later file has today's recent orders as `settled`, any that were too old already, and the new
// ones. `outcome_of` stands for the old system on the later day.
proof fn the_later_score_adds_up(
  after: Standing,
  settled: [Order],
  expired: [Order],
  added: [Order],
  longer: [Order],
  today: Date,
  later: Date,
  outcome_of: fn(Order) -> Outcome,
  day: Day,
  pace: Int,
) {
  require later.day_number() == today.day_number() + day, pace >= 0
  require is_permutation(longer, settled + expired + added),
    is_scored(after, longer, later, outcome_of)
  require every order in expired { order.age_in_days(today) >= 90 }
  require came_at_pace(added, today, day, pace, outcome_of)

  claim after.score.earned
    == settled.sum(order => earns(order, outcome_of(order), later)) + worth(day, pace)
  claim after.score.lost == settled.sum(order => loses(order, outcome_of(order), later))

  the_score_adds_up_the_given_orders(after, longer, later, outcome_of)
  new_orders_earn_their_worth(added, today, later, day, pace, outcome_of)
  prove expired.sum(order => earns(order, outcome_of(order), later)) == 0
  prove expired.sum(order => loses(order, outcome_of(order), later)) == 0
}

// The later file is as above, and each order that wasn't due yet is shipped on its last day.
pub proof fn the_forecast_comes_true(
  before: Standing,
  after: Standing,
  given: [Order],
  settled: [Order],
  expired: [Order],
  added: [Order],
  longer: [Order],
  today: Date,
  later: Date,
  outcome_of: fn(Order) -> Outcome,
  days: Days,
  chosen_pace: Size?,
  told: Forecast,
  day: Day,
) {
  require before.is_of(before.seller, given, today)
  require Forecast.of(before.recent, days, chosen_pace) == told
  require 1 <= day <= days, later.day_number() == today.day_number() + day
  require is_permutation(longer, settled + expired + added),
    is_scored(after, longer, later, outcome_of)
  require settled.size == before.recent.size
  require every at, order in before.recent {
    settled[at].age_in_days(today) == order.age_in_days
      and settled[at].courier_failed == order.courier_failed
      and outcome_of(settled[at])
        == if order.outcome is :pending and not later.is_before(order.ship_by) {
          :on_time
        } else {
          order.outcome
        }
  }

  require every order in expired { order.age_in_days(today) >= 90 }
  require came_at_pace(added, today, day, told.pace, outcome_of)

  claim after.score == told.scores[day]

  the_later_score_adds_up(
    after, settled, expired, added, longer, today, later, outcome_of, day, told.pace,
  )
  prove every at, order in before.recent {
    earns(settled[at], outcome_of(settled[at]), later) == earns_on(order, day)
      and loses(settled[at], outcome_of(settled[at]), later) == loses_on(order, day)
  }

  prove settled.sum(order => earns(order, outcome_of(order), later))
    == before.recent.sum(order => earns_on(order, day))
  prove settled.sum(order => loses(order, outcome_of(order), later))
    == before.recent.sum(order => loses_on(order, day))
}

// Here each order that wasn't due yet is shipped on any day up to the one that the letter gives, so
// until then it may still be waiting. The rest is as above.
pub proof fn shipping_by_the_deadlines_keeps_up_with_the_forecast(
  before: Standing,
  after: Standing,
  given: [Order],
  settled: [Order],
  expired: [Order],
  added: [Order],
  longer: [Order],
  today: Date,
  later: Date,
  outcome_of: fn(Order) -> Outcome,
  days: Days,
  chosen_pace: Size?,
  told: Forecast,
  day: Day,
) {
  require before.is_of(before.seller, given, today)
  require Forecast.of(before.recent, days, chosen_pace) == told
  require 1 <= day <= days, later.day_number() == today.day_number() + day
  require is_permutation(longer, settled + expired + added),
    is_scored(after, longer, later, outcome_of)
  require settled.size == before.recent.size
  require every at, order in before.recent {
    settled[at].age_in_days(today) == order.age_in_days
      and settled[at].courier_failed == order.courier_failed
      and if order.outcome is :pending {
        outcome_of(settled[at]) is :on_time
          or (outcome_of(settled[at]) is :pending and later.is_before(order.ship_by))
      } else {
        outcome_of(settled[at]) == order.outcome
      }
  }

  require every order in expired { order.age_in_days(today) >= 90 }
  require came_at_pace(added, today, day, told.pace, outcome_of)

  claim is_no_worse(after.score, told.scores[day])
  claim after.score.badge().percent >= told.scores[day].badge().percent

  the_later_score_adds_up(
    after, settled, expired, added, longer, today, later, outcome_of, day, told.pace,
  )
  prove every at, order in before.recent {
    earns(settled[at], outcome_of(settled[at]), later) >= earns_on(order, day)
      and loses(settled[at], outcome_of(settled[at]), later) == loses_on(order, day)
  }

  prove settled.sum(order => earns(order, outcome_of(order), later))
    >= before.recent.sum(order => earns_on(order, day))
  prove settled.sum(order => loses(order, outcome_of(order), later))
    == before.recent.sum(order => loses_on(order, day))
  prove after.score.earned >= told.scores[day].earned and after.score.lost == told.scores[day].lost
}

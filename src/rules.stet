// SPEC.md's three rules, stated of the orders that the command is given. Each compares two runs on
// one day, and holds whatever order the rows are in. A forecast's rules are in forecast_rules.stet.
//
// Nothing is proved about Python, so `outcome_of` stands for the old system. It may classify in any
// way at all, as long as an order gets the same outcome in both runs.
import time { Date }
import ./goal { Goal }
import ./old_system { Outcome }
import ./orders { Order }
import ./points
import ./score { is_no_worse }
import ./standing { Standing, recent_of }

// `Standing.of` claims the first part, and that the outcomes are the old system's.
pub spec fn is_scored(
  run: Standing,
  given: [Order],
  today: Date,
  outcome_of: fn(Order) -> Outcome,
) -> Bool {
  opaque
  run.is_of(run.seller, given, today)
    and every at, order in recent_of(given, today) { run.recent[at].outcome == outcome_of(order) }
}

pub spec fn earns(order: Order, outcome: Outcome, today: Date) -> Int {
  opaque
  if outcome is :on_time { points.weight(order.age_in_days(today)) } else { 0 }
}

pub spec fn loses(order: Order, outcome: Outcome, today: Date) -> Int {
  opaque
  if order.courier_failed { return 0 }
  match outcome {
    :late => points.weight(order.age_in_days(today))
    :seller_cancelled => 2 * points.weight(order.age_in_days(today))
    :on_time | :buyer_cancelled | :pending => 0
  }
}

pub proof fn the_score_adds_up_the_given_orders(
  run: Standing,
  given: [Order],
  today: Date,
  outcome_of: fn(Order) -> Outcome,
) {
  require is_scored(run, given, today, outcome_of)

  claim run.score.earned == given.sum(order => earns(order, outcome_of(order), today))
  claim run.score.lost == given.sum(order => loses(order, outcome_of(order), today))

  recent = recent_of(given, today)
  prove run.recent.size == recent.size
  prove every at, order in recent {
    run.recent[at].earned() == earns(order, outcome_of(order), today)
  }

  prove every at, order in recent {
    run.recent[at].lost() == loses(order, outcome_of(order), today)
  }

  prove run.score.earned == recent.sum(order => earns(order, outcome_of(order), today))
  prove run.score.lost == recent.sum(order => loses(order, outcome_of(order), today))

  // The orders that aren't recent add nothing.
  prove every order in given {
    0 <= order.age_in_days(today) < 90
      or (earns(order, outcome_of(order), today) == 0
        and loses(order, outcome_of(order), today) == 0)
  }
}

proof fn added_orders_add_their_points(
  before: Standing,
  after: Standing,
  given: [Order],
  added: [Order],
  longer: [Order],
  today: Date,
  outcome_of: fn(Order) -> Outcome,
) {
  require is_permutation(longer, given + added)
  require is_scored(before, given, today, outcome_of), is_scored(after, longer, today, outcome_of)

  claim after.score.earned
    == before.score.earned + added.sum(order => earns(order, outcome_of(order), today))
  claim after.score.lost
    == before.score.lost + added.sum(order => loses(order, outcome_of(order), today))

  the_score_adds_up_the_given_orders(before, given, today, outcome_of)
  the_score_adds_up_the_given_orders(after, longer, today, outcome_of)
}

pub proof fn faultless_orders_never_lower_the_score(
  before: Standing,
  after: Standing,
  given: [Order],
  added: [Order],
  longer: [Order],
  today: Date,
  outcome_of: fn(Order) -> Outcome,
) {
  require is_permutation(longer, given + added)
  require is_scored(before, given, today, outcome_of), is_scored(after, longer, today, outcome_of)
  require every order in added { outcome_of(order) is :on_time | :buyer_cancelled | :pending }

  claim is_no_worse(after.score, before.score)
  claim after.score.badge().percent >= before.score.badge().percent

  added_orders_add_their_points(before, after, given, added, longer, today, outcome_of)

  prove after.score.earned >= before.score.earned and after.score.lost == before.score.lost
}

pub proof fn exempt_orders_change_nothing(
  before: Standing,
  after: Standing,
  given: [Order],
  added: [Order],
  longer: [Order],
  today: Date,
  outcome_of: fn(Order) -> Outcome,
) {
  require is_permutation(longer, given + added)
  require is_scored(before, given, today, outcome_of), is_scored(after, longer, today, outcome_of)
  require every order in added { order.courier_failed and outcome_of(order) is not :on_time }

  claim after.score == before.score

  added_orders_add_their_points(before, after, given, added, longer, today, outcome_of)
}

// Here `flagged` is `given` with any of its orders marked as courier failures.
pub proof fn blaming_the_courier_never_hurts(
  before: Standing,
  after: Standing,
  given: [Order],
  flagged: [Order],
  today: Date,
  outcome_of: fn(Order) -> Outcome,
) {
  require flagged.size == given.size
  require every at, order in given {
    (flagged[at] == order or flagged[at] == Order { ..order, courier_failed: true })
      and outcome_of(flagged[at]) == outcome_of(order)
  }

  require is_scored(before, given, today, outcome_of), is_scored(after, flagged, today, outcome_of)

  claim is_no_worse(after.score, before.score)

  the_score_adds_up_the_given_orders(before, given, today, outcome_of)
  the_score_adds_up_the_given_orders(after, flagged, today, outcome_of)
  prove every at, order in given {
    earns(flagged[at], outcome_of(flagged[at]), today) == earns(order, outcome_of(order), today)
  }

  prove every at, order in given {
    loses(flagged[at], outcome_of(flagged[at]), today) <= loses(order, outcome_of(order), today)
  }

  prove after.score.lost <= before.score.lost
}

// A promised order is one that's placed and shipped today. Any other of today's that the old system
// finds on time will do too, such as one that the buyer cancelled after shipping.
pub proof fn the_promised_orders_earn_the_badge(
  before: Standing,
  after: Standing,
  given: [Order],
  added: [Order],
  longer: [Order],
  today: Date,
  outcome_of: fn(Order) -> Outcome,
  promise: Goal,
) {
  require is_permutation(longer, given + added)
  require is_scored(before, given, today, outcome_of), is_scored(after, longer, today, outcome_of)
  require goal.next_goal(before.score) == promise
  require every order in added {
    order.is_placed_and_shipped_on(today)
      or (order.age_in_days(today) == 0 and outcome_of(order) is :on_time)
  }

  claim if added.size == promise.good_orders { after.score.badge() == promise.badge }
  claim if added.size < promise.good_orders { after.score.badge() == before.score.badge() }

  added_orders_add_their_points(before, after, given, added, longer, today, outcome_of)
  prove every order in added { recent_of(longer, today).has(order) }

  // This is where the check on the old system's answers comes in.
  prove every order in added { outcome_of(order) is :on_time }
  prove every order in added {
    earns(order, outcome_of(order), today) == 3 and loses(order, outcome_of(order), today) == 0
  }

  prove after.score.earned == before.score.earned + 3 * added.size
    and after.score.lost == before.score.lost
  prove after.score.reaches(promise.badge) == (added.size >= promise.good_orders)
}

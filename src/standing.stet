// Where one seller stands, under the old scoring and the new.
import time { Date }
import ./old_system { OldRating, OldSystem }
import ./orders { Order }
import ./points { ClassifiedOrder, window_days }
import ./score { Score, is_no_worse }

pub data Standing {
  seller: Text,
  old_rating: OldRating,
  score: Score,
  recent: List<ClassifiedOrder>,
  too_old: Size,
  not_placed_yet: Size,
  passed_over_ids: List<Text>,    // the recent orders that have an event after the day
  doubtful_year_ids: List<Text>,  // the orders whose year needs checking
}

// The old system passes over such a shipping or cancelling, as one that hasn't happened yet.
fn has_event_after(order: Order, day: Date) -> Bool {
  claim result
    == ((order.shipped_at is some(at) and at.date.day_number() > day.day_number())
      or (order.cancellation is some(event) and event.at.date.day_number() > day.day_number()))

  (order.shipped_at is some(at) and at.date.is_after(day))
    or (order.cancellation is some(event) and event.at.date.is_after(day))
}

spec fn is_recent_and_a_year_on(event: Date, order: Order, today: Date) -> Bool {
  today.day_number() - 89 <= event.day_number() <= today.day_number()
    and event.day_number() >= order.placed_at.date.day_number() + 365
}

// A recent shipping or cancelling, a year or more after the placing, suggests a slip in its year.
fn has_doubtful_year(order: Order, today: Date) -> Bool {
  claim result
    == ((order.shipped_at is some(at) and is_recent_and_a_year_on(at.date, order, today))
      or (order.cancellation is some(event)
        and is_recent_and_a_year_on(event.at.date, order, today)))

  // No order that counts is ever called too old.
  claim if result { order.age_in_days(today) >= 90 }

  [order.shipped_at, order.cancellation?.at].any(event => {
    event is some(at)
      and 0 <= time.days_between(at.date, today) < window_days
      and time.days_between(order.placed_at.date, at.date) >= 365
  })
}

// The orders of the last 90 days, in the order that they were given.
pub spec fn recent_of(orders: [Order], today: Date) -> [Order] {
  orders.filter(order => 0 <= order.age_in_days(today) < 90)
}

// True if the standing is this seller's, and each of these orders is in it once, as itself.
pub spec fn Standing.is_of(self, seller: Str, orders: [Order], today: Date) -> Bool {
  given = recent_of(orders, today)
  @seller == seller
    and @recent.size == given.size
    and (every at, order in given {
      @recent[at].id == order.id
        and @recent[at].age_in_days == order.age_in_days(today)
        and @recent[at].courier_failed == order.courier_failed
        and (if order.is_placed_and_shipped_on(today) { @recent[at].outcome is :on_time })
    })
    and @score.earned == @recent.sum(order => order.earned())
    and @score.lost == @recent.sum(order => order.lost())
    and @too_old == orders.count(order => order.age_in_days(today) >= 90)
    and @recent.size + @too_old + @not_placed_yet == orders.size
    and @passed_over_ids
      == given.filter(order => has_event_after(order, today)).map(order => order.id)
    and @doubtful_year_ids
      == orders.filter(order => has_doubtful_year(order, today)).map(order => order.id)
}

// True if the outcomes, the deadlines and the old rating are what the old system said of these
// orders.
pub spec fn Standing.has_old_answers(self, orders: [Order], today: Date) -> Bool {
  (any OldSystem.classify(asked, day) returned answers {
    asked == recent_of(orders, today)
      and day == today
      and answers.size == @recent.size
      and every at, answer in answers {
        @recent[at].outcome == answer.outcome
          and @recent[at].due_in_days == answer.ship_by.day_number() - today.day_number()
      }
  })
    and any OldSystem.rate(asked, day) returned rating {
      asked == orders and day == today and rating == @old_rating
    }
}

pub fn Standing.of(seller: Str, orders: [Order], today: Date) -> Standing {
  claim if succeeds { result.score == Score.of(result.recent) }
  claim if succeeds { result.is_of(seller, orders, today) }
  claim if succeeds { result.has_old_answers(orders, today) }
  claim fails == (OldSystem.classify failed or OldSystem.rate failed)

  // The others have no weight, and may be from a year that the old system can't classify.
  in_window = orders.filter(order => 0 <= order.age_in_days(today) < window_days)
  passed_over_ids = in_window.filter(order => has_event_after(order, today)).map(order => order.id)
  prove in_window == recent_of(orders, today)
  prove passed_over_ids
    == recent_of(orders, today)
      .filter(order => has_event_after(order, today))
      .map(order => order.id)

  var recent = List<ClassifiedOrder>()
  for at, classification in OldSystem.classify(in_window, today) {
    order = in_window[at]
    recent.push(ClassifiedOrder {
      id: order.id,
      age_in_days: order.age_in_days(today),
      due_in_days: time.days_between(today, classification.ship_by),
      outcome: classification.outcome,
      courier_failed: order.courier_failed,
    })
  }

  Standing {
    seller,
    old_rating: OldSystem.rate(orders, today),
    score: Score.of(recent),
    recent,
    too_old: orders.count(order => order.age_in_days(today) >= window_days),
    not_placed_yet: orders.count(order => order.age_in_days(today) < 0),
    passed_over_ids,
    doubtful_year_ids: orders
      .filter(order => has_doubtful_year(order, today))
      .map(order => order.id),
  }
}

fn Standing.ranks_before(self, other: Standing) -> Bool {
  if @score.is_above(other.score) { return true }
  not other.score.is_above(@score) and @seller < other.seller
}

// True if each seller has exactly one standing, made from their own orders, and nobody else has
// one.
pub spec fn covers(standings: [Standing], sellers: Map<Text, List<Order>>, today: Date) -> Bool {
  is_permutation(standings.map(each => each.seller), sellers.keys()) and every each in standings {
    sellers.get(each.seller) is some(orders) and each.is_of(each.seller, orders, today)
  }
}

pub spec fn is_best_first(standings: [Standing]) -> Bool {
  every at in 1..standings.size { is_no_worse(standings[at - 1].score, standings[at].score) }
}

// Returns every seller's standing, with the best score first.
pub fn ranking(sellers: Map<Text, List<Order>>, today: Date) -> List<Standing> {
  claim if succeeds { covers(result, sellers, today) }
  claim if succeeds {
    every each in result {
      sellers.get(each.seller) is some(orders) and each.has_old_answers(orders, today)
    }
  }

  claim fails == (OldSystem.classify failed or OldSystem.rate failed)
  claim if succeeds { is_best_first(result) }

  var standings = List<Standing>()
  for seller, orders in sellers { standings.push(Standing.of(seller, orders, today)) }
  prove is_strict_weak_order(standings, (a, b) => a.ranks_before(b))

  standings.sort_with((a, b) => a.ranks_before(b))
  standings
}

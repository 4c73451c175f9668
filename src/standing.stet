// Where one seller stands, under the old scoring and the new.
import time { Date }
import ./old_system { OldRating, OldSystem }
import ./orders { Order }
import ./points { ClassifiedOrder, window_days }
import ./score { Score }

pub data Standing {
  seller: Text,
  old_rating: OldRating,
  score: Score,
  recent: List<ClassifiedOrder>,
  too_old: Size,
  not_placed_yet: Size,
}

// The orders of the last 90 days, in the order that they were given.
pub spec fn recent_of(orders: [Order], today: Date) -> [Order] {
  orders.filter(order => 0 <= order.age_in_days(today) < 90)
}

// True if the standing is this seller's, and each of these orders is in it once, as itself.
pub spec fn Standing.is_of(self, seller: Str, orders: [Order], today: Date) -> Bool {
  given = recent_of(orders, today)
  @seller == seller
    and @recent.size == given.size
    and (every at, order in given {
      @recent[at].id == order.id
        and @recent[at].age_in_days == order.age_in_days(today)
        and @recent[at].courier_failed == order.courier_failed
        and (if order.is_placed_and_shipped_on(today) { @recent[at].outcome is :on_time })
    })
    and @score.earned == @recent.sum(order => order.earned())
    and @score.lost == @recent.sum(order => order.lost())
    and @too_old == orders.count(order => order.age_in_days(today) >= 90)
    and @recent.size + @too_old + @not_placed_yet == orders.size
}

pub fn Standing.of(seller: Str, orders: [Order], today: Date) -> Standing {
  claim if succeeds { result.score == Score.of(result.recent) }
  claim if succeeds { result.is_of(seller, orders, today) }

  // The outcomes, the deadlines and the old rating are the old system's answers about those orders.
  claim if succeeds {
    any OldSystem.classify(asked, day) returned answers {
      asked == recent_of(orders, today)
        and day == today
        and answers.size == result.recent.size
        and every at, answer in answers {
          result.recent[at].outcome == answer.outcome
            and result.recent[at].ship_by == answer.ship_by
        }
    }
  }

  claim if succeeds {
    any OldSystem.rate(asked, day) returned rating {
      asked == orders and day == today and rating == result.old_rating
    }
  }

  claim fails == (OldSystem.classify failed or OldSystem.rate failed)

  // The others have no weight, and may be from a year that the old system can't classify.
  in_window = orders.filter(order => 0 <= order.age_in_days(today) < window_days)

  var recent = List<ClassifiedOrder>()
  for at, classification in OldSystem.classify(in_window, today) {
    order = in_window[at]
    recent.push(ClassifiedOrder {
      id: order.id,
      age_in_days: order.age_in_days(today),
      ship_by: classification.ship_by,
      outcome: classification.outcome,
      courier_failed: order.courier_failed,
    })
  }

  Standing {
    seller,
    old_rating: OldSystem.rate(orders, today),
    score: Score.of(recent),
    recent,
    too_old: orders.count(order => order.age_in_days(today) >= window_days),
    not_placed_yet: orders.count(order => order.age_in_days(today) < 0),
  }
}

fn Standing.ranks_before(self, other: Standing) -> Bool {
  if @score.is_above(other.score) { return true }
  not other.score.is_above(@score) and @seller < other.seller
}

// Returns every seller's standing, with the best score first.
pub fn ranking(sellers: Map<Text, List<Order>>, today: Date) -> List<Standing> {
  var standings = List<Standing>()
  for seller, orders in sellers { standings.push(Standing.of(seller, orders, today)) }
  standings.sort_with((a, b) => a.ranks_before(b))
  standings
}

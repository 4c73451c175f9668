// Where one seller stands, under the old scoring and the new.
import time { Date }
import ./old_system { OldRating, OldSystem }
import ./orders { Order }
import ./points { ClassifiedOrder, window_days }
import ./score { Score }

pub data Standing {
  seller: Text,
  old_rating: OldRating,
  score: Score,
  recent: List<ClassifiedOrder>,
  too_old: Size,
  not_placed_yet: Size,
}

pub fn Standing.of(seller: Str, orders: [Order], today: Date) -> Standing {
  claim if succeeds { result.score == Score.of(result.recent) }

  // The others have no weight, and may be from a year that the old system can't classify.
  in_window = orders.filter(order => 0 <= order.age_in_days(today) < window_days)

  var recent = List<ClassifiedOrder>()
  for at, classification in OldSystem.classify(in_window, today) {
    order = in_window[at]
    recent.push(ClassifiedOrder {
      id: order.id,
      age_in_days: order.age_in_days(today),
      ship_by: classification.ship_by,
      outcome: classification.outcome,
      courier_failed: order.courier_failed,
    })
  }

  Standing {
    seller,
    old_rating: OldSystem.rate(orders, today),
    score: Score.of(recent),
    recent,
    too_old: orders.count(order => order.age_in_days(today) >= window_days),
    not_placed_yet: orders.count(order => order.age_in_days(today) < 0),
  }
}

fn Standing.ranks_before(self, other: Standing) -> Bool {
  if @score.is_above(other.score) { return true }
  not other.score.is_above(@score) and @seller < other.seller
}

// Returns every seller's standing, with the best score first.
pub fn ranking(sellers: Map<Text, List<Order>>, today: Date) -> List<Standing> {
  var standings = List<Standing>()
  for seller, orders in sellers { standings.push(Standing.of(seller, orders, today)) }
  standings.sort_with((a, b) => a.ranks_before(b))
  standings
}

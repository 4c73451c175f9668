// Calls the older Python module, legacy/seller_rating.py, through the glue in old_system.py.
import time { Date }
import ./badges { Badge }
import ./orders { Order }

pub type Outcome = on_time | late | seller_cancelled | buyer_cancelled | pending
pub data Classification { outcome: Outcome, ship_by: Date }

pub type Percent = Int where 0 <= it <= 100
pub data OldRating { percent: Percent, badge: Badge }

// The old system doesn't have this year's feast days, so it can't tell when an order is due.
pub data UnknownYear { year: Int }

pub port OldSystem {
  classify(orders: [Order], today: Date) readonly -> List<Classification> fails UnknownYear
    guarded claim if succeeds { result.size == orders.size }
    // The promise of a badge rests on this, whatever kind of day it is.
    guarded claim if succeeds {
      every at, order in orders {
        if order.is_placed_and_shipped_on(today) { result[at].outcome is :on_time }
      }
    }

  // Takes all of one seller's orders, and chooses the recent ones itself.
  rate(orders: [Order], today: Date) readonly -> OldRating fails UnknownYear
}

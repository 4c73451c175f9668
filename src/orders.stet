// An order, as the marketplace's file gives it.
import time { Date }
import zone { LocalTime }

pub type Party = buyer | seller
pub data Cancellation { at: LocalTime, party: Party }

// Its times are local to Turkey, as the old system's are.
pub data Order {
  id: Text,
  placed_at: LocalTime,
  shipped_at: LocalTime?,
  cancellation: Cancellation?,
  courier_failed: Bool,
}

// This is negative for an order that's placed after today.
pub fn Order.age_in_days(self, today: Date) -> Int {
  claim result == today.day_number() - @placed_at.date.day_number()

  time.days_between(@placed_at.date, today)
}

// This is the good order that a seller is promised a badge for.
pub fn Order.is_placed_and_shipped_on(self, day: Date) -> Bool {
  // If this were ever too strict, the proof of the promise would cover fewer orders than it says.
  claim result
    == (@age_in_days(day) == 0
      and @shipped_at is some(at)
      and at.date == day
      and @cancellation is none)

  @placed_at.date == day and @shipped_at?.date == day and @cancellation is none
}

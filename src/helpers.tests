import time { Date }
import zone { LocalTime }
import ./old_system { Outcome }
import ./points { ClassifiedOrder }

pub const header = "order_id,seller,placed_at,shipped_at,cancelled_at,cancelled_by,courier_failed\n"

pub fn day(text: Str) -> Date { Date.read(text) else panic("that's a date") }

pub fn local(text: Str) -> LocalTime { LocalTime.read(text) else panic("that's a time") }

pub fn classified(outcome: Outcome, age_in_days: Int = 0, id: Str = "1") -> ClassifiedOrder {
  ClassifiedOrder {
    id,
    age_in_days,
    ship_by: day("2026-12-15"),
    due_in_days: 0,
    outcome,
    courier_failed: false,
  }
}

pub fn good_today(count: Size) -> List<ClassifiedOrder> { List.filled(count, classified(:on_time)) }

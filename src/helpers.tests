import time { Date }
import zone { LocalTime }
import ./old_system { Outcome }
import ./points { ClassifiedOrder }

pub const header = "order_id,seller,placed_at,shipped_at,cancelled_at,cancelled_by,courier_failed\n"

// These come from the tests' own list of feast days, so that a year that's added there moves them.
const plain_rules: Str = embed "../test/plain_rules.py"
const feast_years: List<Int> = plain_rules.words().filter_map(word => Date.parse(word)?.year)
pub const first_known_year: Int = feast_years.min() else panic("there are feast days")
pub const last_known_year: Int = feast_years.max() else panic("there are feast days")
pub const unknown_year = last_known_year + 1

pub fn day(text: Str) -> Date { Date.read(text) else panic("that's a date") }

pub fn local(text: Str) -> LocalTime { LocalTime.read(text) else panic("that's a time") }

pub fn classified(outcome: Outcome, age_in_days: Int = 0, id: Str = "1") -> ClassifiedOrder {
  ClassifiedOrder {
    id,
    age_in_days,
    ship_by: day("2026-12-15"),
    due_in_days: 0,
    outcome,
    courier_failed: false,
  }
}

pub fn good_today(count: Size) -> List<ClassifiedOrder> { List.filled(count, classified(:on_time)) }

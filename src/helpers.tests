import time { Date }
import zone { LocalTime }

pub const header = "order_id,seller,placed_at,shipped_at,cancelled_at,cancelled_by,courier_failed\n"

pub fn day(text: Str) -> Date { Date.read(text) else panic("that's a date") }

pub fn local(text: Str) -> LocalTime { LocalTime.read(text) else panic("that's a time") }

// Decodes the cells of one row of the file, and makes an order of them.
import time { TimeOfDay }
import zone { LocalTime }
import ./names { plain_id, plain_name }
import ./orders { Cancellation, Order, Party }
import ./sheet { BadFile, Column, Sheet, bad_line }

pub type Row {
  pub readonly order_id: Text,
  pub readonly seller: Text,
  placed_at: LocalTime,
  shipped_at: LocalTime?,
  cancelled_at: LocalTime?,
  cancelled_by: Party?,
  courier_failed: Bool,
}
  claim is_name(@order_id) and is_name(@seller)

spec fn is_name(text: Str) -> Bool {
  text.size > 0 and every byte in text.bytes { byte != '\n' and byte != '\r' }
}

fn bad_cell(file: Sheet, column: Column, problem: Str) -> BadFile {
  bad_line(file.line(), "{column.name}: {problem}")
}

// `plain` gives the one spelling of the name or the id.
fn name_in(file: Sheet, column: Column, plain: fn(Str) -> Text) -> Text {
  name = plain(file.cell(column))
  if name.is_empty() { fail bad_cell(file, column, "can't be blank") }

  // Two stray quotes make one cell of all the rows between them.
  if name.has('\n') or name.has('\r') { fail bad_cell(file, column, "can't hold a line break") }
  name
}

// It reads a date with no time as midnight, so a caller has to look at `has_time_of_day`.
fn time_in(file: Sheet, column: Column) -> LocalTime {
  LocalTime.read(file.cell(column)) else fail bad_cell(file, column, LocalTime.misfit)
}

// However ISO 8601 writes a date, one of these comes between it and its time.
const time_separators = ascii_set("Tt ")

fn has_time_of_day(written: Str) -> Bool { written.find_in(time_separators) is not none }

// The deadline depends on the hour, so a date alone won't do.
fn placing_time_in(file: Sheet, column: Column) -> LocalTime {
  at = time_in(file, column)
  if not has_time_of_day(file.cell(column)) {
    fail bad_cell(file, column, "must have a time of day")
  }

  at
}

const last_moment = TimeOfDay { hour: 23, minute: 59, second: 59, ms: 999 }

fn event_time_in(file: Sheet, column: Column) -> LocalTime? {
  if file.cell(column).is_empty() { return none }
  at = time_in(file, column)
  if has_time_of_day(file.cell(column)) { at } else { LocalTime { ..at, time: last_moment } }
}

fn party_in(file: Sheet, column: Column) -> Party? {
  if file.cell(column).is_empty() { return none }
  party =
    Party.from_name(file.cell(column)) else fail bad_cell(file, column, "must be buyer or seller")
  party
}

fn flag_in(file: Sheet, column: Column) -> Bool {
  match file.cell(column).lower_ascii() {
    "yes" | "y" | "true" | "t" | "on" | "1" => true
    "" | "no" | "n" | "false" | "f" | "off" | "0" => false
    else => fail bad_cell(file, column, "must be yes or no")
  }
}

// Decodes the sheet's current row.
pub fn decode(file: Sheet) -> Row {
  Row {
    order_id: name_in(file, :order_id, plain_id),
    seller: name_in(file, :seller, plain_name),
    placed_at: placing_time_in(file, :placed_at),
    shipped_at: event_time_in(file, :shipped_at),
    cancelled_at: event_time_in(file, :cancelled_at),
    cancelled_by: party_in(file, :cancelled_by),
    courier_failed: flag_in(file, :courier_failed),
  }
}

fn Row.is_before_placing(self, event: LocalTime?) -> Bool {
  event is some(at) and (at.date, at.time) < (@placed_at.date, @placed_at.time)
}

pub spec fn Row.as_order(self) -> Order {
  opaque
  Order {
    id: @order_id,
    placed_at: @placed_at,
    shipped_at: @shipped_at,
    cancellation: match (@cancelled_at, @cancelled_by) {
      (some(at), some(party)) => Cancellation { at, party }
      else => none
    },
    courier_failed: @courier_failed,
  }
}

pub fn Row.order(self, line: Int) -> Order {
  claim if succeeds { result == @as_order() }

  // Python's dates begin with the year 1. An order's other times can't be earlier than this one.
  if @placed_at.date.year == 0 { fail bad_line(line, "placed_at is in the year 0") }
  if @is_before_placing(@shipped_at) { fail bad_line(line, "shipped_at is before placed_at") }
  if @is_before_placing(@cancelled_at) { fail bad_line(line, "cancelled_at is before placed_at") }

  cancellation: Cancellation? = match (@cancelled_at, @cancelled_by) {
    (some(at), some(party)) => Cancellation { at, party }
    (none, none) => none
    else => fail bad_line(line, "cancelled_at and cancelled_by have to be given together")
  }

  Order {
    id: @order_id,
    placed_at: @placed_at,
    shipped_at: @shipped_at,
    cancellation,
    courier_failed: @courier_failed,
  }
}

// Reads the marketplace's file of orders, and groups them by seller.
import csv
import time { Date, TimeOfDay }
import zone { LocalTime }
import ./names { plain_id, plain_name }
import ./sheet { BadFile, Column, Sheet, bad_line }

pub type Party = buyer | seller
pub data Cancellation { at: LocalTime, party: Party }

// Its times are local to Turkey, as the old system's are.
pub data Order {
  id: Text,
  placed_at: LocalTime,
  shipped_at: LocalTime?,
  cancellation: Cancellation?,
  courier_failed: Bool,
}

// This is negative for an order that's placed after today.
pub fn Order.age_in_days(self, today: Date) -> Int {
  claim result == today.day_number() - @placed_at.date.day_number()

  time.days_between(@placed_at.date, today)
}

// This is the good order that a seller is promised a badge for.
pub fn Order.is_placed_and_shipped_on(self, day: Date) -> Bool {
  // If this were ever too strict, the proof of the promise would cover fewer orders than it says.
  claim result
    == (@age_in_days(day) == 0
      and @shipped_at is some(at)
      and at.date == day
      and @cancellation is none)

  @placed_at.date == day and @shipped_at?.date == day and @cancellation is none
}

type Row {
  order_id: Text,
  seller: Text,
  placed_at: LocalTime,
  shipped_at: LocalTime?,
  cancelled_at: LocalTime?,
  cancelled_by: Party?,
  courier_failed: Bool,
}
  claim is_name(@order_id) and is_name(@seller)

spec fn is_name(text: Str) -> Bool {
  text.size > 0 and every byte in text.bytes { byte != '\n' and byte != '\r' }
}

fn bad_cell(file: Sheet, column: Column, problem: Str) -> BadFile {
  bad_line(file.line(), "{column.name}: {problem}")
}

// `plain` gives the one spelling of the name or the id.
fn name_in(file: Sheet, column: Column, plain: fn(Str) -> Text) -> Text {
  name = plain(file.cell(column))
  if name.is_empty() { fail bad_cell(file, column, "can't be blank") }

  // Two stray quotes make one cell of all the rows between them.
  if name.has('\n') or name.has('\r') { fail bad_cell(file, column, "can't hold a line break") }
  name
}

// It reads a date with no time as midnight, so a caller has to look at `has_time_of_day`.
fn time_in(file: Sheet, column: Column) -> LocalTime {
  LocalTime.read(file.cell(column)) else fail bad_cell(file, column, LocalTime.misfit)
}

// However ISO 8601 writes a date, one of these comes between it and its time.
const time_separators = ascii_set("Tt ")

fn has_time_of_day(written: Str) -> Bool { written.find_in(time_separators) is not none }

// The deadline depends on the hour, so a date alone won't do.
fn placing_time_in(file: Sheet, column: Column) -> LocalTime {
  at = time_in(file, column)
  if not has_time_of_day(file.cell(column)) {
    fail bad_cell(file, column, "must have a time of day")
  }

  at
}

const last_moment = TimeOfDay { hour: 23, minute: 59, second: 59, ms: 999 }

fn event_time_in(file: Sheet, column: Column) -> LocalTime? {
  if file.cell(column).is_empty() { return none }
  at = time_in(file, column)
  if has_time_of_day(file.cell(column)) { at } else { LocalTime { ..at, time: last_moment } }
}

fn party_in(file: Sheet, column: Column) -> Party? {
  if file.cell(column).is_empty() { return none }
  party =
    Party.from_name(file.cell(column)) else fail bad_cell(file, column, "must be buyer or seller")
  party
}

fn flag_in(file: Sheet, column: Column) -> Bool {
  match file.cell(column).lower_ascii() {
    "yes" | "y" | "true" | "t" | "on" | "1" => true
    "" | "no" | "n" | "false" | "f" | "off" | "0" => false
    else => fail bad_cell(file, column, "must be yes or no")
  }
}

// Decodes the sheet's current row.
fn decode(file: Sheet) -> Row {
  Row {
    order_id: name_in(file, :order_id, plain_id),
    seller: name_in(file, :seller, plain_name),
    placed_at: placing_time_in(file, :placed_at),
    shipped_at: event_time_in(file, :shipped_at),
    cancelled_at: event_time_in(file, :cancelled_at),
    cancelled_by: party_in(file, :cancelled_by),
    courier_failed: flag_in(file, :courier_failed),
  }
}

fn Row.is_before_placing(self, event: LocalTime?) -> Bool {
  event is some(at) and (at.date, at.time) < (@placed_at.date, @placed_at.time)
}

spec fn Row.as_order(self) -> Order {
  opaque
  Order {
    id: @order_id,
    placed_at: @placed_at,
    shipped_at: @shipped_at,
    cancellation: match (@cancelled_at, @cancelled_by) {
      (some(at), some(party)) => Cancellation { at, party }
      else => none
    },
    courier_failed: @courier_failed,
  }
}

fn Row.order(self, line: Int) -> Order {
  claim if succeeds { result == @as_order() }

  // Python's dates begin with the year 1. An order's other times can't be earlier than this one.
  if @placed_at.date.year == 0 { fail bad_line(line, "placed_at is in the year 0") }
  if @is_before_placing(@shipped_at) { fail bad_line(line, "shipped_at is before placed_at") }
  if @is_before_placing(@cancelled_at) { fail bad_line(line, "cancelled_at is before placed_at") }

  cancellation: Cancellation? = match (@cancelled_at, @cancelled_by) {
    (some(at), some(party)) => Cancellation { at, party }
    (none, none) => none
    else => fail bad_line(line, "cancelled_at and cancelled_by have to be given together")
  }

  Order {
    id: @order_id,
    placed_at: @placed_at,
    shipped_at: @shipped_at,
    cancellation,
    courier_failed: @courier_failed,
  }
}

// The rows that have been decoded so far, in the order of the file.
spec fn rows_read() -> [Row] { decode.calls.filter_map(call => call.result) }

// True if the sellers are just those of the rows, and each has just their own rows' orders.
spec fn is_grouped(sellers: Map<Text, List<Order>>, rows: [Row]) -> Bool {
  opaque
  (every row in rows { sellers.has(row.seller) }) and every seller, own in sellers {
    own.size > 0 and own == rows.filter(row => row.seller == seller).map(row => row.as_order())
  }
}

spec fn no_row_was_skipped() -> Bool {
  after Sheet.next(file) returned true { decode(file) returned _ }
}

proof fn one_more_row(
  before: Map<Text, List<Order>>,
  after: Map<Text, List<Order>>,
  rows: [Row],
  row: Row,
) {
  require is_grouped(before, rows)
  require after.get(row.seller) is some(own)
    and own == (before.get(row.seller) else []) + [row.as_order()]
  require every other: Text { other == row.seller or after.get(other) == before.get(other) }

  claim is_grouped(after, rows + [row])
}

// True if the text was read to its end, and each row became one order of its own seller.
pub spec fn is_read_from(sellers: Map<Text, List<Order>>, text: Str) -> Bool {
  (any Sheet.open(given, _) returned _ { given == text })
    and (last Sheet.next returned false)
    and no_row_was_skipped()
    and is_grouped(sellers, rows_read())
    and rows_read().all_distinct(row => (row.seller, row.order_id))
}

fn read_rows(text: Str) -> Map<Text, List<Order>> {
  claim if succeeds { is_read_from(result, text) }

  var file = Sheet.open(text, sheet.separator_of(text))
  var sellers = Map<Text, List<Order>>(), first_lines = Map<(Text, Text), Int>()
  while file.next() {
    invariant no_row_was_skipped()              // Each row so far was decoded.
    invariant is_grouped(sellers, rows_read())  // Each is now an order of its own seller.
    invariant every row in rows_read() { first_lines.has((row.seller, row.order_id)) }
    invariant rows_read().all_distinct(row => (row.seller, row.order_id))

    spec earlier = rows_read()
    row = decode(file)

    // One basket may be split among sellers, so an id only has to be unique for its seller.
    if first_lines.put((row.seller, row.order_id), file.line()) is some(first_line) {
      fail bad_line(file.line(), "order {row.order_id} of line {first_line} is repeated")
    }

    prove rows_read() == earlier + [row]
    spec before = sellers
    sellers.get_or_insert(row.seller, []).push(row.order(file.line()))
    proof one_more_row(before, sellers, earlier, row)
  }

  sellers
}

// Returns each seller's orders. One bad row fails the whole file, since a score that left it out
// would be wrong.
pub fn read_by_seller(text: Str) -> Map<Text, List<Order>> {
  claim if succeeds { is_read_from(result, text) }

  read_rows(text) catch e {
    fail match e {
      BadFile(bad) => bad
      csv.ParseError(broken) => BadFile { message: "{broken}" }
    }
  }
}

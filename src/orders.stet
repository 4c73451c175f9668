// Reads the marketplace's file of orders, and groups them by seller.
import csv
import time { Date }
import zone { LocalTime }

pub type Party = buyer | seller
pub data Cancellation { at: LocalTime, party: Party }

// Its times are local to Turkey, as the old system's are.
pub data Order {
  id: Text,
  placed_at: LocalTime,
  shipped_at: LocalTime?,
  cancellation: Cancellation?,
  courier_failed: Bool,
}

// This is negative for an order that's placed after today.
pub fn Order.age_in_days(self, today: Date) -> Int {
  claim result == today.day_number() - @placed_at.date.day_number()

  time.days_between(@placed_at.date, today)
}

// This is the good order that a seller is promised a badge for.
pub fn Order.is_placed_and_shipped_on(self, day: Date) -> Bool {
  @placed_at.date == day and @shipped_at?.date == day and @cancellation is none
}

pub data BadFile { message: Text }

type Name = Text where not it.is_empty(), "can't be blank"

data Row {
  order_id: Name,
  seller: Name,
  placed_at: LocalTime,
  shipped_at: LocalTime?,
  cancelled_at: LocalTime?,
  cancelled_by: Party?,
  courier_failed: Bool?,
}

Row is csv.Csv

fn bad_line(line: Int, problem: Str) -> BadFile { BadFile { message: "{problem}, on line {line}" } }

fn Row.is_before_placing(self, event: LocalTime?) -> Bool {
  event is some(at) and (at.date, at.time) < (@placed_at.date, @placed_at.time)
}

fn Row.order(self, line: Int) -> Order {
  // Python's dates begin with the year 1. An order's other times can't be earlier than this one.
  if @placed_at.date.year == 0 { fail bad_line(line, "placed_at is in the year 0") }
  if @is_before_placing(@shipped_at) { fail bad_line(line, "shipped_at is before placed_at") }
  if @is_before_placing(@cancelled_at) { fail bad_line(line, "cancelled_at is before placed_at") }

  cancellation: Cancellation? = match (@cancelled_at, @cancelled_by) {
    (some(at), some(party)) => Cancellation { at, party }
    (none, none) => none
    else => fail bad_line(line, "cancelled_at and cancelled_by have to be given together")
  }

  Order {
    id: @order_id,
    placed_at: @placed_at,
    shipped_at: @shipped_at,
    cancellation,
    courier_failed: @courier_failed else false,
  }
}

fn read_rows(text: Str) -> Map<Text, List<Order>> {
  separator = csv.guess_separator(text)
  var reader = csv.named_reader(text, separator)
  reader.rename_columns(name => name.trim())
  for column in csv.column_names<Row>() {
    if not reader.names.has(column) { fail BadFile { message: "there's no column {column}" } }
  }

  var sellers = Map<Text, List<Order>>(), first_lines = Map<(Text, Text), Int>()
  while reader.next() {
    if reader.row.all(cell => cell.is_blank()) { continue }
    row = reader.decode<Row>(csv.RecordOptions { trim_cells: true })

    // One basket may be split among sellers, so an id only has to be unique for its seller.
    first_line = first_lines.get_or_insert((row.seller, row.order_id), reader.line)
    if first_line != reader.line {
      fail bad_line(reader.line, "order {row.order_id} of line {first_line} is repeated")
    }

    sellers.get_or_insert(row.seller, []).push(row.order(reader.line))
  }

  sellers
}

// Returns each seller's orders. One bad row fails the whole file, since a score that left it out
// would be wrong.
pub fn read_by_seller(text: Str) -> Map<Text, List<Order>> {
  read_rows(text) catch e {
    fail match e {
      BadFile(bad) => bad
      csv.ParseError(broken) => BadFile { message: "{broken}" }
      csv.RecordError(misfit) => BadFile { message: "{misfit}" }
    }
  }
}

// Reads the marketplace's file of orders, and groups them by seller.
import csv
import time { Date }
import zone { LocalTime }

pub type Party = buyer | seller
pub data Cancellation { at: LocalTime, party: Party }

// Its times are local to Turkey, as the old system's are.
pub data Order {
  id: Text,
  placed_at: LocalTime,
  shipped_at: LocalTime?,
  cancellation: Cancellation?,
  courier_failed: Bool,
}

// This is negative for an order that's placed after today.
pub fn Order.age_in_days(self, today: Date) -> Int {
  claim result == today.day_number() - @placed_at.date.day_number()

  time.days_between(@placed_at.date, today)
}

// This is the good order that a seller is promised a badge for.
pub fn Order.is_placed_and_shipped_on(self, day: Date) -> Bool {
  // If this were ever too strict, the proof of the promise would cover fewer orders than it says.
  claim result
    == (@age_in_days(day) == 0
      and @shipped_at is some(at)
      and at.date == day
      and @cancellation is none)

  @placed_at.date == day and @shipped_at?.date == day and @cancellation is none
}

pub data BadFile { message: Text }

type Name = Text where not it.is_empty(), "can't be blank"

data Row {
  order_id: Name,
  seller: Name,
  placed_at: LocalTime,
  shipped_at: LocalTime?,
  cancelled_at: LocalTime?,
  cancelled_by: Party?,
  courier_failed: Bool?,
}

Row is csv.Csv

fn bad_line(line: Int, problem: Str) -> BadFile { BadFile { message: "{problem}, on line {line}" } }

fn Row.is_before_placing(self, event: LocalTime?) -> Bool {
  event is some(at) and (at.date, at.time) < (@placed_at.date, @placed_at.time)
}

spec fn Row.as_order(self) -> Order {
  opaque
  Order {
    id: @order_id,
    placed_at: @placed_at,
    shipped_at: @shipped_at,
    cancellation: match (@cancelled_at, @cancelled_by) {
      (some(at), some(party)) => Cancellation { at, party }
      else => none
    },
    courier_failed: @courier_failed == true,
  }
}

fn Row.order(self, line: Int) -> Order {
  claim if succeeds { result == @as_order() }

  // Python's dates begin with the year 1. An order's other times can't be earlier than this one.
  if @placed_at.date.year == 0 { fail bad_line(line, "placed_at is in the year 0") }
  if @is_before_placing(@shipped_at) { fail bad_line(line, "shipped_at is before placed_at") }
  if @is_before_placing(@cancelled_at) { fail bad_line(line, "cancelled_at is before placed_at") }

  cancellation: Cancellation? = match (@cancelled_at, @cancelled_by) {
    (some(at), some(party)) => Cancellation { at, party }
    (none, none) => none
    else => fail bad_line(line, "cancelled_at and cancelled_by have to be given together")
  }

  Order {
    id: @order_id,
    placed_at: @placed_at,
    shipped_at: @shipped_at,
    cancellation,
    courier_failed: @courier_failed else false,
  }
}

// The rows that have been decoded so far, in the order of the file.
spec fn rows_read() -> [Row] { csv.Reader.decode<Row>.calls.filter_map(call => call.result) }

// True if the sellers are just those of the rows, and each has just their own rows' orders.
spec fn is_grouped(sellers: Map<Text, List<Order>>, rows: [Row]) -> Bool {
  opaque
  (every row in rows { sellers.has(row.seller) }) and every seller, own in sellers {
    own.size > 0 and own == rows.filter(row => row.seller == seller).map(row => row.as_order())
  }
}

spec fn no_row_was_skipped() -> Bool {
  after csv.Reader.next(reader) returned true {
    is_header = reader.names.is_empty()
    is_header
      or reader.row.all(cell => cell.is_blank())
      or csv.Reader.decode<Row>(reader) returned _
  }
}

proof fn one_more_row(
  before: Map<Text, List<Order>>,
  after: Map<Text, List<Order>>,
  rows: [Row],
  row: Row,
) {
  require is_grouped(before, rows)
  require after.get(row.seller) is some(own)
    and own == (before.get(row.seller) else []) + [row.as_order()]
  require every other: Text { other == row.seller or after.get(other) == before.get(other) }

  claim is_grouped(after, rows + [row])
}

// True if the text was read to its end, and each row became one order of its own seller.
pub spec fn is_read_from(sellers: Map<Text, List<Order>>, text: Str) -> Bool {
  (any csv.named_reader(given, _) returned _ { given == text })
    and (last csv.Reader.next returned false)
    and no_row_was_skipped()
    and is_grouped(sellers, rows_read())
    and rows_read().all_distinct(row => (row.seller, row.order_id))
}

fn read_rows(text: Str) -> Map<Text, List<Order>> {
  claim if succeeds { is_read_from(result, text) }

  separator = csv.guess_separator(text)
  var reader = csv.named_reader(text, separator)
  reader.rename_columns(name => name.trim())
  for column in csv.column_names<Row>() {
    if not reader.names.has(column) { fail BadFile { message: "there's no column {column}" } }
  }

  var sellers = Map<Text, List<Order>>(), first_lines = Map<(Text, Text), Int>()
  while reader.next() {
    invariant no_row_was_skipped()
    invariant is_grouped(sellers, rows_read())
    invariant every row in rows_read() { first_lines.has((row.seller, row.order_id)) }
    invariant rows_read().all_distinct(row => (row.seller, row.order_id))

    if reader.row.all(cell => cell.is_blank()) { continue }
    spec earlier = rows_read()
    row = reader.decode<Row>(csv.RecordOptions { trim_cells: true })

    // One basket may be split among sellers, so an id only has to be unique for its seller.
    if first_lines.put((row.seller, row.order_id), reader.line) is some(first_line) {
      fail bad_line(reader.line, "order {row.order_id} of line {first_line} is repeated")
    }

    prove rows_read() == earlier + [row]
    spec before = sellers
    sellers.get_or_insert(row.seller, []).push(row.order(reader.line))
    proof one_more_row(before, sellers, earlier, row)
  }

  sellers
}

// Returns each seller's orders. One bad row fails the whole file, since a score that left it out
// would be wrong.
pub fn read_by_seller(text: Str) -> Map<Text, List<Order>> {
  claim if succeeds { is_read_from(result, text) }

  read_rows(text) catch e {
    fail match e {
      BadFile(bad) => bad
      csv.ParseError(broken) => BadFile { message: "{broken}" }
      csv.RecordError(misfit) => BadFile { message: "{misfit}" }
    }
  }
}

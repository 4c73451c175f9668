// Reads the marketplace's file of orders, and groups them by seller.
import csv
import ./orders { Order }
import ./rows { Row, decode }
import ./sheet { BadFile, Sheet, bad_line }

// The rows that have been decoded so far, in the order of the file.
spec fn rows_read() -> [Row] { decode.calls.filter_map(call => call.result) }

// True if the sellers are just those of the rows, and each has just their own rows' orders.
spec fn is_grouped(sellers: Map<Text, List<Order>>, rows: [Row]) -> Bool {
  opaque
  (every row in rows { sellers.has(row.seller) }) and every seller, own in sellers {
    own.size > 0 and own == rows.filter(row => row.seller == seller).map(row => row.as_order())
  }
}

spec fn no_row_was_skipped() -> Bool {
  after Sheet.next(file) returned true { decode(file) returned _ }
}

proof fn one_more_row(
  before: Map<Text, List<Order>>,
  after: Map<Text, List<Order>>,
  rows: [Row],
  row: Row,
) {
  require is_grouped(before, rows)
  require after.get(row.seller) is some(own)
    and own == (before.get(row.seller) else []) + [row.as_order()]
  require every other: Text { other == row.seller or after.get(other) == before.get(other) }

  claim is_grouped(after, rows + [row])
}

// True if the text was read to its end, and each row became one order of its own seller.
pub spec fn is_read_from(sellers: Map<Text, List<Order>>, text: Str) -> Bool {
  (any Sheet.open(given, _) returned _ { given == text })
    and (last Sheet.next returned false)
    and no_row_was_skipped()
    and is_grouped(sellers, rows_read())
    and rows_read().all_distinct(row => (row.seller, row.order_id))
}

fn read_rows(text: Str) -> Map<Text, List<Order>> {
  claim if succeeds { is_read_from(result, text) }

  var file = Sheet.open(text, sheet.separator_of(text))
  var sellers = Map<Text, List<Order>>(), first_lines = Map<(Text, Text), Int>()
  while file.next() {
    invariant no_row_was_skipped()              // Each row so far was decoded.
    invariant is_grouped(sellers, rows_read())  // Each is now an order of its own seller.
    invariant every row in rows_read() { first_lines.has((row.seller, row.order_id)) }
    invariant rows_read().all_distinct(row => (row.seller, row.order_id))

    spec earlier = rows_read()
    row = decode(file)

    // One basket may be split among sellers, so an id only has to be unique for its seller.
    if first_lines.put((row.seller, row.order_id), file.line()) is some(first_line) {
      fail bad_line(file.line(), "order {row.order_id} of line {first_line} is repeated")
    }

    prove rows_read() == earlier + [row]
    spec before = sellers
    sellers.get_or_insert(row.seller, []).push(row.order(file.line()))
    proof one_more_row(before, sellers, earlier, row)
  }

  sellers
}

// Returns each seller's orders. One bad row fails the whole file, since a score that left it out
// would be wrong.
pub fn read_by_seller(text: Str) -> Map<Text, List<Order>> {
  claim if succeeds { is_read_from(result, text) }

  read_rows(text) catch e {
    fail match e {
      BadFile(bad) => bad
      csv.ParseError(broken) => BadFile { message: "{broken}" }
    }
  }
}

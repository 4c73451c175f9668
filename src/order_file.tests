// These start from the text of a file, so they also cover sheet.stet, rows.stet and names.stet.
import tasks
import time { Date, TimeOfDay }
import unicode
import zone { LocalTime }
import ./helpers { day, header, local }
import ./orders { Cancellation }

const sample = header + """
  1,Işık,2026-12-14 10:00,2026-12-15 09:30:05,,,
  1,ışık,2026-12-14 10:00,,2026-12-14 10:00,seller,yes
  ,,,,,,
  2, Işık ,2026-12-16T08:00:00,,,,no
  """

fn problem(text: Str) -> Text {
  _ = read_by_seller(text) catch e { return e.message }
  "no problem"
}

test "orders are grouped by the seller's exact name" {
  sellers = read_by_seller(sample)
  expect sellers.map((name, orders) => "{name} {orders.size}") == ["Işık 2", "ışık 1"]
  expect sellers["Işık"][0] == Order {
    id: "1",
    placed_at: local("2026-12-14 10:00"),
    shipped_at: local("2026-12-15 09:30:05"),
    cancellation: none,
    courier_failed: false,
  }

  cancelled = sellers["ışık"][0]
  expect cancelled.cancellation == Cancellation { at: local("2026-12-14 10:00"), party: :seller }
  expect cancelled.courier_failed and not sellers["Işık"][1].courier_failed
  expect cancelled.age_in_days(day("2026-12-18")) == 4
}

test "a Turkish spreadsheet's export reads the same" {
  exported = "\u{feff}" + sample.replace(",", ";").replace("\n", "\r\n")
  expect read_by_seller(exported) == read_by_seller(sample)
}

test "columns are found by name, and others are ignored" {
  text = """
    note, seller ,courier_failed,cancelled_by,cancelled_at,shipped_at,placed_at,order_id
    "a gift,
    wrapped",a,no,buyer,2026-12-16 00:00,2026-12-15 00:00,2026-12-14 00:00,7
    """

  expect read_by_seller(text)["a"] == [
    Order {
      id: "7",
      placed_at: local("2026-12-14 00:00"),
      shipped_at: local("2026-12-15 00:00"),
      cancellation: Cancellation { at: local("2026-12-16 00:00"), party: :buyer },
      courier_failed: false,
    },
  ]
}

test "an empty line is ignored, and so is a row whose cells are all blank" {
  blank = each("", ",,,,,,", " , , , , , , ", ",,", "  ")
  row = "1,a,2026-12-14 10:00,,,,\n"
  expect read_by_seller("{header}{blank}\n{row}{blank}\n") == read_by_seller(header + row)
}

test "other columns are ignored, whatever they're called" {
  names = each("note;note", "note; note", "a,b,c,d,e,f,g,h,i;")
  text = "{header.replace(",", ";").trim()};{names}\n1;a;2026-12-14 10:00;;;;;1,2,3,4,5,6,7,8,9;\n"
  expect read_by_seller(text) == read_by_seller(header + "1,a,2026-12-14 10:00,,,,\n")
}

test "a blank row above the header is ignored" {
  expect read_by_seller(",,,,,,\n" + header + "1,a,2026-12-14 10:00,,,,\n")["a"].size == 1
}

// Few enough that two columns often get the same one.
table Clutter | cell: Str {
  empty       | ""
  word        | "note"
  near_miss   | "parent_order_id"
  commas      | "a,b,c,d,e,f,g,h,i,j,k,l"
  semicolons  | "a;b;c;d;e;f;g;h;i;j;k;l"
  wrapped     | "two\n\"lines\""
}

// A change to a sheet that leaves its orders as they are. The numbers wrap round to fit.
type LayoutChange =
  | swap_columns(u8, u8)
  | add_column(at: u8, heading: Clutter, content: Clutter)
  | add_blank_row(at: u8, width: u8, has_spaces: Bool)

fn laid_out(changes: [LayoutChange], separator: csv.Separator, ending: csv.LineEnding) -> Text {
  var rows = csv.rows(sample.replace(",,,,,,\n", ""), ',')
  var blank_rows = List<(u8, List<Text>)>()
  for change in changes {
    width = rows[0].size
    match change {
      :swap_columns(a, b) => for edit row in rows { row.swap(Int(a) % width, Int(b) % width) }
      :add_column(at, heading, content) => for number, edit row in rows {
        row.insert(Int(at) % (width + 1), if number == 0 { heading.cell } else { content.cell })
      }
      :add_blank_row(at, size, has_spaces) => {
        blank: Text = if has_spaces { "  " } else { "" }
        blank_rows.push((at, List.filled(1 + Int(size) % 12, blank)))
      }
    }
  }

  for (at, row) in blank_rows { rows.insert(Int(at) % (rows.size + 1), row) }
  var writer = csv.Writer.for_programs(separator, ending)
  for row in rows { writer.write_row(row) }
  writer.take_text()
}

test "the orders are the same however the sheet is laid out" (
  changes: List<LayoutChange>,
  ending: csv.LineEnding,
  has_byte_order_mark: Bool,
) {
  mark = if has_byte_order_mark { "\u{feff}" } else { "" }
  text = mark + laid_out(changes, each(',', ';', '\t', '|'), ending)
  expect read_by_seller(text) == read_by_seller(sample)
}

// An order from the year 0 is refused for its year.
type PlacingDay = Date where it.year >= 1

// Each way that ISO 8601 has to write a date, and a time of day that goes with it.
table Notation  | date: Str   | time: Str {
  calendar      | "%F"        | " %T.%3f"
  with_t        | "%F"        | "T%T.%3f"
  week          | "%G-W%V-%u" | "t%T.%3f"
  ordinal       | "%Y-%j"     | " %T,%3f"
  basic         | "%Y%m%d"    | "T%H%M%S.%3f"
  basic_week    | "%GW%V%u"   | "T%H%M%S.%3f"
  basic_ordinal | "%Y%j"      | "t%H%M%S.%3f"
}

fn Notation.bare(self, date: Date) -> Text { zone.format(@date, date.start_of_day()) }

fn Notation.in_full(self, at: LocalTime) -> Text {
  "\"{zone.format(@date + @time, at.date.at(at.time))}\""
}

test "the hour when an order was placed is never guessed" (date: PlacingDay) {
  expect problem("{header}1,a,{each(Notation.all).bare(date)},,,,")
    == "placed_at: must have a time of day, on line 2"
}

test "no moment of a day is later than an event on its bare date" (
  date: PlacingDay,
  at: TimeOfDay,
) {
  notation = each(Notation.all)
  (placed, event) = (notation.in_full(LocalTime { date, time: at }), notation.bare(date))
  order = read_by_seller("{header}1,a,{placed},{event},{event},buyer,")["a"][0]
  expect order.shipped_at == local("{date} 23:59:59.999")
  expect order.cancellation?.at == order.shipped_at
}

test "a time that's written is kept, even at midnight" (date: PlacingDay, drawn: TimeOfDay) {
  at = LocalTime { date, time: each(drawn, TimeOfDay.from_ms_since_midnight(0)) }
  written = each(Notation.all).in_full(at)
  order = read_by_seller("{header}1,a,{written},{written},{written},buyer,")["a"][0]
  expect order.placed_at == at and order.shipped_at == at and order.cancellation?.at == at
}

test "an hour with no minutes is a time of day" {
  written = each("2026-12-14 00", "20261214T00", "2026348T00")
  order = read_by_seller("{header}1,a,{written},{written},,,")["a"][0]
  expect order.placed_at == local("2026-12-14 00:00") and order.shipped_at == order.placed_at
}

test "an id can't be counted twice by padding it, or by putting other rows between" {
  rows = """
    1,a,2026-12-14 10:00,,,,
    1,b,2026-12-14 10:00,,,,
    2,a,2026-12-14 10:00,,,,
     1 , a ,2026-12-15 10:00,,,,
    """

  expect problem(header + rows) == "order 1 of line 2 is repeated, on line 5"
}

// The codes of the characters that are no part of an id. Both ends of a range are included.
const invisible_codes: List<Int> = [
  (0xad, 0xad),
  (0x200b, 0x200f),
  (0x202a, 0x202e),
  (0x2060, 0x206f),
  (0xfeff, 0xfeff),
].flat_map(((first, last)) => List.filled_by(last - first + 1, at => first + at))

fn text_of(code: Int) -> Text { "{Char.of(u32(code)) else panic("that's a character")}" }

test "invisible characters change nothing, wherever they stand in an id" (marks: List<(u8, u8)>) {
  // They may hide a space from trimming, part a letter from its accent, or be all that there is.
  id = each("G1", " G 1\u{a0}", "S\u{327}1", "", " ", "\n1\n", "1\n2")
  var chars = id.chars.map(char => "{char}")
  for (at, which) in marks {
    mark = text_of(invisible_codes[Int(which) % invisible_codes.size])
    chars.insert(Int(at) % (chars.size + 1), mark)
  }

  rest = ",a,2026-12-14 10:00,,,,\n"
  (plain, marked) = ("\"{id}\"{rest}", "\"{chars.join("")}\"{rest}")
  expect problem(header + plain + marked) == problem(header + plain + plain)
  expect problem(header + marked) == problem(header + plain)
  if problem(header + plain) == "no problem" {
    expect read_by_seller(header + marked) == read_by_seller(header + plain)
  }
}

test "an id loses only the invisible characters, and a seller's name loses none" {
  for code in 0x80..0x20000 {
    if 0xd800 <= code <= 0xdfff { continue }
    written = "1{text_of(code)}2"
    sellers = read_by_seller("{header}{written},{written},2026-12-14 10:00,,,,")
    kept = unicode.nfc(written)
    expect sellers[kept][0].id == if invisible_codes.has(code) { "12" } else { kept }
  }
}

test "the header has to name every column, even with no orders below it" {
  expect read_by_seller(header).is_empty()
  expect problem("") == "there's no column order_id"
  expect problem(header.replace("courier_failed", "note")) == "there's no column courier_failed"
}

test "a column that matters can't be given twice" {
  expect problem("\n{header.trim()}, seller\n") == "two columns have the same name, on line 2"
}

test "the courier's flag may be written as a spreadsheet or a database writes it" {
  for (word, failed) in [("yes y true t on 1", true), ("no n false f off 0", false)] {
    for spelling in "{word} {word.upper_ascii()}".words() {
      sellers = read_by_seller("{header}1,a,2026-12-14 10:00,,,,{spelling}")
      expect sellers["a"][0].courier_failed == failed
    }
  }
}

test "a bad row is refused, with its line" {
  unpaired = "cancelled_at and cancelled_by have to be given together"
  not_a_time = "must be a date and time with no zone, such as 2026-01-02T03:04"
  for (row, message) in [
    ("2,a,2026-12-14 10:00,2026-12-14 09:59,,,", "shipped_at is before placed_at"),
    ("2,a,2026-12-14 10:00,,2026-12-13 11:00,buyer,", "cancelled_at is before placed_at"),
    ("2,a,2026-12-14 10:00,,,buyer,", unpaired),
    ("2,a,2026-12-14 10:00,,2026-12-14 11:00,,", unpaired),
    ("1,a,2026-12-15 10:00,,,,", "order 1 of line 2 is repeated"),
    ("2,a,0000-12-14 10:00,,,,", "placed_at is in the year 0"),
    (",a,2026-12-14 10:00,,,,", "order_id: can't be blank"),
    ("2,a,,,,,", "placed_at: {not_a_time}"),
    ("2,a,2026-12-14 10:00,soon,,,", "shipped_at: {not_a_time}"),
    ("2,a,2026-12-14 10:00,,2026-02-30,buyer,", "cancelled_at: {not_a_time}"),
    ("2, ,2026-12-14 10:00,,,,", "seller: can't be blank"),
    ("2,a,2026-12-14 10:00,,,,maybe", "courier_failed: must be yes or no"),
    ("2,a,2026-12-14 10:00", "a row has a different number of cells than the header"),
    (",,2026-12-14", "a row has a different number of cells than the header"),
    ("2,a,2026-12-14 10:00,,,,,", "a row has a different number of cells than the header"),
    ("2,a,2026-12-14T10:00:00Z,,,,", "placed_at: {not_a_time}"),
    ("2,a,2026-12-14 10:00,,2026-12-14 11:00,courier,", "cancelled_by: must be buyer or seller"),
  ] {
    expect problem("{header}1,a,2026-12-14 10:00,,,,\n{row}") == "{message}, on line 3"
  }
}

test "no order vanishes between two stray quotes, whichever cells they're at" {
  var rows = csv.rows(sample.replace(",,,,,,\n", ""), ',')
  (width, order_count) = (rows[0].size, rows.size - 1)

  // Each column has a turn at the end of the line.
  last_column = each(0..width)
  for edit row in rows { row.swap(last_column, width - 1) }

  opening = each(0..rows.size * width)
  closing = each(opening..rows.size * width)
  rows[opening / width][opening % width].insert(0, "\"")
  rows[closing / width][closing % width].add("\"")
  text = rows.map(row => row.join(",")).join(each("\n", "\r\n", "\r"))
  sellers = read_by_seller(text) catch _ { return }
  expect sellers.values().sum(own => own.size) == order_count
}

test "a line break is refused inside an id or a name, and dropped at its ends" {
  cut = each("\n", "\r", "\r\n")
  rest = "2026-12-14 10:00,,,,\n"
  expect problem("{header}\"1{cut}2\",a,{rest}") == "order_id: can't hold a line break, on line 2"
  expect problem("{header}\"1{cut}\",\"a{cut}b\",{rest}")
    == "seller: can't hold a line break, on line 2"
  expect read_by_seller("{header}\"{cut}1{cut}\",\"{cut}a{cut}\",{rest}")
    == read_by_seller("{header}1,a,{rest}")
}

test "a damaged file is read or refused, and never hangs" (position: u16, new_byte: u8?) {
  var input = copy sample.bytes
  index = Int(position) % input.size
  if new_byte is some(byte) { input[index] = byte } else { input.truncate(index) }
  _ = tasks.isolated(
    limits: tasks.Limits { cpu: :total(1s), memory: 1 << 28 },
    () => problem(input.utf8_lossy()).size,
  )
}

// Finds the columns that matter in a CSV text, and passes over whatever else an export puts there.
//
// csv's named reader won't do, as it refuses two extra columns of one name, and some blank rows.
import csv
import unicode

pub type Column =
  | order_id
  | seller
  | placed_at
  | shipped_at
  | cancelled_at
  | cancelled_by
  | courier_failed

pub data BadFile { message: Text }

pub fn bad_line(line: Int, problem: Str) -> BadFile {
  BadFile { message: "{problem}, on line {line}" }
}

fn is_blank(cells: [Text]) -> Bool { cells.all(cell => unicode.trim(cell).is_empty()) }

// True if the reader passed over only blank rows, and found one that isn't or else reached the end.
spec fn stopped_at_the_first_filled_row(is_found: Bool) -> Bool {
  (after csv.Reader.next(reader) returned true {
    is_blank(reader.row) or csv.Reader.next never called
  })
    and if is_found {
      last csv.Reader.next returned true
    } else {
      last csv.Reader.next returned false
    }
}

// Moves to the next row that isn't blank, or returns false at the end of the text.
fn next_filled(edit reader: csv.Reader) -> Bool {
  claim if succeeds { stopped_at_the_first_filled_row(result) }

  while reader.next() {
    if not is_blank(reader.row) { return true }
  }

  false
}

fn read_header(edit reader: csv.Reader) -> List<Column?> {
  if not next_filled(edit reader) { return [] }
  reader.row.map(name => Column.from_name(unicode.trim(name)))
}

// Returns the separator that finds the most columns in the header.
pub fn separator_of(text: Str) -> csv.Separator {
  separators: List<csv.Separator> = [',', ';', '\t', '|']
  best = separators.max_by(separator => {
    var reader = csv.reader(text, separator)
    header = read_header(edit reader) catch _ { return 0 }
    header.count(column => column is not none)
  })

  best else panic("there are separators")
}

// `header` has an item for each cell of a row, which is none for an extra column.
pub type Sheet { reader: csv.Reader, header: List<Column?> }

pub fn Sheet.open(text: Str, separator: csv.Separator) -> Sheet {
  // It reads this text, and no further than the header.
  claim before csv.reader(given, _) { given == text }
  claim if succeeds { stopped_at_the_first_filled_row(true) }

  var reader = csv.reader(text, separator)
  header = read_header(edit reader)
  for column in Column.all {
    count = header.count(found => found == column)
    if count == 0 { fail BadFile { message: "there's no column {column.name}" } }
    if count > 1 {
      fail csv.ParseError { line: reader.line, kind: :duplicate_column }
    }
  }

  Sheet { reader, header }
}

// Moves to the next row that isn't blank, or returns false at the end of the text.
pub fn Sheet.next(edit self) -> Bool {
  claim if succeeds { stopped_at_the_first_filled_row(result) }

  if not next_filled(edit @reader) { return false }
  if @reader.row.size != @header.size {
    fail csv.ParseError { line: @reader.line, kind: :wrong_cell_count }
  }

  true
}

// The line on which the current row starts.
pub fn Sheet.line(self) -> Int { @reader.line }

// The current row's cell, less the spaces around it.
pub fn Sheet.cell(self, column: Column) -> Str {
  at = @header.find(column) else panic("the header has every column")
  unicode.trim(@reader.row[at])
}

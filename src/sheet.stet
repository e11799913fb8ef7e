// Reads the named columns of a CSV file that has a header.
import csv
import ./visible

// What's wrong with an input file, and on which line, counted from 1.
pub data Mistake { line: Int, message: Text }

// Each row must have `width` cells, unless it's blank and `allows_ragged_blanks` is set.
// `positions` says which cells are in the wanted columns, and has none for a column that the file
// leaves out.
pub type Sheet {
  reader: csv.Reader,
  width: Size,
  positions: List<Int?>,
  allows_ragged_blanks: Bool,
}
  claim @reader.separator_byte() == ',' and not @reader.is_exact()
  claim every position in @positions {
    if position is some(at) { 0 <= at < @width }
  }

// A file's rows after its header, in order, each with the cells that are under these headings.
pub spec fn rows_in(file: [u8], columns: [Text]) -> List<List<List<u8>>> {
  rows = table_in(file)
  picked(body_of(rows), columns.map(column => headings_of(rows).find(column.bytes)))
}

spec fn table_in(file: [u8]) -> List<List<List<u8>>> {
  from_header(table_of(csv.without_bom(file, true)))
}

// The header is the first row in which anything shows.
spec fn from_header(rows: [List<List<u8>>]) -> List<List<List<u8>>> {
  if rows.first() is some(row) and visible.shows_nothing(row) {
    from_header(rows[1..])
  } else {
    rows
  }
}

spec fn table_of(text: [u8]) -> List<List<List<u8>>> {
  csv.table_of(text, ',').filter(row => not is_blank_line(row))
}

spec fn is_blank_line(row: [List<u8>]) -> Bool {
  row.size == 1 and every c in utf8_chars(row[0]) { is_blank_char(c) }
}

spec fn headings_of(rows: [List<List<u8>>]) -> List<List<u8>> {
  (rows.first() else []).map(heading => visible.seen_in(heading).lower_ascii())
}

spec fn body_of(rows: [List<List<u8>>]) -> List<List<List<u8>>> {
  if rows.is_empty() { [] } else { rows[1..] }
}

spec fn picked(rows: [List<List<u8>>], positions: [Int?]) -> List<List<List<u8>>> {
  rows.map(row => positions.map(position => cell_at(row, position)))
}

spec fn cell_at(row: [List<u8>], position: Int?) -> List<u8> {
  if position is some(at) { row.get(at) else [] } else { [] }
}

// The rows that `next` has yet to return.
pub spec fn Sheet.remaining(self) -> List<List<List<u8>>> {
  picked(table_of(@reader.remaining()), @positions)
}

// Headings may be in any order and case, and other columns are ignored. The file may leave out
// those of the `columns` that are `optional`, and their cells are then empty. So that a slip can't
// pass for that, a heading that's nearly one of theirs is a mistake.
//
// Rows of blank cells are skipped above the header. Below it they're returned like any other, and
// `allows_ragged_blanks` lets them have any number of cells.
pub fn Sheet.new(
  file: [u8],
  columns: [Text],
  optional: [Text] = [],
  allows_ragged_blanks: Bool = false,
) -> Sheet {
  claim if succeeds { result.remaining() == rows_in(file, columns) }

  // csv.named_reader would refuse a repeated heading, even of a column that's ignored.
  var reader = csv.reader(as_text(file), ',')
  headings = read_headings(edit reader)
  var positions = List<Int?>()
  for at, column in columns {
    invariant positions.size == at and every i in 0..at {
      (if positions[i] is some(found) { 0 <= found < headings.size })
        and headings_of(table_in(file)).find(columns[i].bytes) == positions[i]
    }

    position = headings.find(column)
    if position is none and not optional.has(column) {
      fail Mistake { line: reader.line, message: "the header has no column \"{column}\"" }
    }

    if position is some(first) and headings[first + 1..].has(column) {
      fail malformed(csv.ParseError { line: reader.line, kind: :duplicate_column })
    }

    positions.push(position)
  }

  for typed in reader.row {
    if optional.first_where(column => is_near_miss(name_of(typed), column)) is some(meant) {
      fail Mistake { line: reader.line, message: "the heading \"{typed}\" should be \"{meant}\"" }
    }
  }

  Sheet { reader, width: headings.size, positions, allows_ragged_blanks }
}

// Returns the next row's cells, in the order of the columns that were asked for.
pub fn Sheet.next(edit self) -> List<Text>? {
  claim if succeeds and result is some(cells) {
    (old self).remaining() == [cells.map(cell => cell.bytes)] + @remaining()
  }

  claim if succeeds and result is none { (old self).remaining().is_empty() }

  if not read_row(edit @reader) { return none }
  if @reader.row.size != @width and not (@allows_ragged_blanks and visible.are_blank(@reader.row)) {
    fail malformed(csv.ParseError { line: @reader.line, kind: :wrong_cell_count })
  }

  @positions.map(position => if position is some(at) and at < @reader.row.size {
    copy @reader.row[at]
  } else {
    ""
  })
}

// The line on which the latest row starts.
pub fn Sheet.line(self) -> Int { @reader.line }

fn as_text(file: [u8]) -> Str {
  if file.utf8() is some(text) { return text }

  bad_line = file.split('\n').list().find_where(line => line.utf8() is none)
    else panic("a file whose lines are all UTF-8 is UTF-8")
  fail Mistake { line: bad_line + 1, message: "the text isn't UTF-8" }
}

fn read_headings(edit reader: csv.Reader) -> List<Text> {
  proved require reader.separator_byte() == ',' and not reader.is_exact()
  spec rows = from_header(table_of((old reader).remaining()))

  claim reader.separator_byte() == ',' and not reader.is_exact()
  claim if succeeds { result.map(heading => heading.bytes) == headings_of(rows) }
  claim if succeeds { table_of(reader.remaining()) == body_of(rows) }

  loop {
    invariant from_header(table_of(reader.remaining())) == rows

    if not read_row(edit reader) { return [] }
    if not visible.are_blank(reader.row) { return reader.row.map(heading => name_of(heading)) }
  }
}

fn name_of(heading: Str) -> Text { visible.trim(heading).lower_ascii() }

// Returns whether the two differ, but only in spaces, hyphens, underscores or a final s.
fn is_near_miss(name: Str, column: Str) -> Bool {
  (typed, wanted) = (run_together(name), run_together(column))
  name != column and (typed == wanted or typed == "{wanted}s" or "{typed}s" == wanted)
}

fn run_together(name: Str) -> Text {
  Text.from_chars(name.char_list().filter(c => not c.is_space() and not is_connector(c)))
}

table is_connector(c: Char) -> Bool {
  '-' or '\u{2010}' or '\u{2011}' or '﹣' or '－' => true
  '_' or '＿' => true
  else        => false
}

// Like `reader.next`, which skips empty lines, but this also skips those that have only spaces.
fn read_row(edit reader: csv.Reader) -> Bool {
  proved require reader.separator_byte() == ',' and not reader.is_exact()
  spec rows = table_of((old reader).remaining())

  claim reader.separator_byte() == ',' and not reader.is_exact()
  claim if succeeds and result {
    rows == [reader.row.map(cell => cell.bytes)] + table_of(reader.remaining())
  }

  claim if succeeds and not result { rows.is_empty() and table_of(reader.remaining()).is_empty() }

  loop {
    invariant table_of(reader.remaining()) == rows

    has_row = reader.next() catch e { fail malformed(e) }
    if not has_row { return false }
    if not (reader.row is [only] and only.is_blank()) { return true }
  }
}

fn malformed(error: csv.ParseError) -> Mistake {
  hint = if error.kind is :wrong_cell_count {
    " (a cell that has a comma needs quotes)"
  } else {
    ""
  }

  Mistake { line: error.line, message: "{error.kind.message()}{hint}" }
}

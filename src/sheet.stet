// Reads the named columns of a CSV file that has a header.
import csv
import ./header { Column }
import ./mistake { Mistake, malformed }
import ./visible

// Each row must have `width` cells, unless it's blank and `allows_ragged_blanks` is set.
// `positions` says which cells are in the wanted columns, and has none for a column that the file
// leaves out.
pub type Sheet {
  reader: csv.Reader,
  width: Size,
  positions: List<Int?>,
  allows_ragged_blanks: Bool,
}
  claim @reader.separator_byte() == ',' and not @reader.is_exact()
  claim every position in @positions {
    if position is some(at) { 0 <= at < @width }
  }

// A file's rows after its header, in order, each with the cells that are under these headings.
pub spec fn rows_in(file: [u8], names: [Text]) -> List<List<List<u8>>> {
  rows = table_in(file)
  picked(body_of(rows), header.positions_in(rows.first() else [], names))
}

spec fn table_in(file: [u8]) -> List<List<List<u8>>> {
  from_header(table_of(csv.without_bom(file, true)))
}

// The header is the first row in which anything shows.
spec fn from_header(rows: [List<List<u8>>]) -> List<List<List<u8>>> {
  if rows.first() is some(row) and visible.shows_nothing(row) {
    from_header(rows[1..])
  } else {
    rows
  }
}

spec fn table_of(text: [u8]) -> List<List<List<u8>>> {
  csv.table_of(text, ',').filter(row => not is_blank_line(row))
}

spec fn is_blank_line(row: [List<u8>]) -> Bool {
  row.size == 1 and every c in utf8_chars(row[0]) { is_blank_char(c) }
}

spec fn body_of(rows: [List<List<u8>>]) -> List<List<List<u8>>> {
  if rows.is_empty() { [] } else { rows[1..] }
}

spec fn picked(rows: [List<List<u8>>], positions: [Int?]) -> List<List<List<u8>>> {
  rows.map(row => positions.map(position => cell_at(row, position)))
}

spec fn cell_at(row: [List<u8>], position: Int?) -> List<u8> {
  if position is some(at) { row.get(at) else [] } else { [] }
}

// The rows that `next` has yet to return.
pub spec fn Sheet.remaining(self) -> List<List<List<u8>>> {
  picked(table_of(@reader.remaining()), @positions)
}

// An optional column that the file leaves out has empty cells.
//
// Rows of blank cells are skipped above the header. Below it they're returned like any other, and
// `allows_ragged_blanks` lets them have any number of cells.
pub fn Sheet.new(file: [u8], columns: [Column], allows_ragged_blanks: Bool = false) -> Sheet {
  claim if succeeds {
    result.remaining() == rows_in(file, header.names_of(columns))
  }

  // csv.named_reader would refuse a repeated heading, even of a column that's ignored.
  var reader = csv.reader(as_text(file), ',')
  headings = read_headings(edit reader)
  positions = header.locate(reader.line, headings, columns)
  Sheet { reader, width: headings.size, positions, allows_ragged_blanks }
}

// Returns the next row's cells, in the order of the columns that were asked for.
pub fn Sheet.next(edit self) -> List<Text>? {
  claim if succeeds and result is some(cells) {
    (old self).remaining() == [cells.map(cell => cell.bytes)] + @remaining()
  }

  claim if succeeds and result is none { (old self).remaining().is_empty() }

  if not read_row(edit @reader) { return none }
  if @reader.row.size != @width and not (@allows_ragged_blanks and visible.are_blank(@reader.row)) {
    fail malformed(csv.ParseError { line: @reader.line, kind: :wrong_cell_count })
  }

  @positions.map(position => if position is some(at) and at < @reader.row.size {
    copy @reader.row[at]
  } else {
    ""
  })
}

// The line on which the latest row starts.
pub fn Sheet.line(self) -> Int { @reader.line }

fn as_text(file: [u8]) -> Str {
  if file.utf8() is some(text) { return text }

  bad_line = file.split('\n').list().find_where(line => line.utf8() is none)
    else panic("a file whose lines are all UTF-8 is UTF-8")
  fail Mistake { line: bad_line + 1, message: "the text isn't UTF-8" }
}

fn read_headings(edit reader: csv.Reader) -> List<Text> {
  proved require reader.separator_byte() == ',' and not reader.is_exact()
  spec rows = from_header(table_of((old reader).remaining()))

  claim reader.separator_byte() == ',' and not reader.is_exact()
  claim if succeeds {
    result.map(heading => heading.bytes) == (rows.first() else [])
  }

  claim if succeeds { table_of(reader.remaining()) == body_of(rows) }

  loop {
    invariant from_header(table_of(reader.remaining())) == rows

    if not read_row(edit reader) { return [] }
    if not visible.are_blank(reader.row) { return reader.row }
  }
}

// Like `reader.next`, which skips empty lines, but this also skips those that have only spaces.
fn read_row(edit reader: csv.Reader) -> Bool {
  proved require reader.separator_byte() == ',' and not reader.is_exact()
  spec rows = table_of((old reader).remaining())

  claim reader.separator_byte() == ',' and not reader.is_exact()
  claim if succeeds and result {
    rows == [reader.row.map(cell => cell.bytes)] + table_of(reader.remaining())
  }

  claim if succeeds and not result { rows.is_empty() and table_of(reader.remaining()).is_empty() }

  loop {
    invariant table_of(reader.remaining()) == rows

    has_row = reader.next() catch e { fail malformed(e) }
    if not has_row { return false }
    if not (reader.row is [only] and only.is_blank()) { return true }
  }
}

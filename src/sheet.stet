// Reads the named columns of a CSV file that has a header. All the rows that either file skips are
// skipped here.
//
// A row is *blank* if nothing shows in it, so its cells have only spaces and invisible characters.
// That's how a spreadsheet saves a row that was left empty. An *empty line* is one kind of blank
// row: a single cell that has only spaces, zero-width ones included.
import csv
import ./header { Column }
import ./mistake { Mistake, malformed }
import ./visible

// Which rows are skipped below the header. Above it, every blank row is.
pub type Skipping =
  | empty_lines  // for the notes, where `,` is a note with no id and no text
  | blank_rows   // for the table, which also skips a row with text only in ignored columns

// Each row that isn't skipped must have `width` cells. `positions` says which of them are in the
// wanted columns, and has none for a column that the file leaves out.
pub type Sheet { reader: csv.Reader, width: Size, positions: List<Int?>, skipping: Skipping }
  claim @reader.separator_byte() == ',' and not @reader.is_exact()
  claim every position in @positions {
    if position is some(at) { 0 <= at < @width }
  }

// A file's rows after its header, in order, each with the cells that are under these headings.
pub spec fn rows_in(file: [u8], names: [Text], skipping: Skipping) -> List<List<List<u8>>> {
  rows = from_header(all_rows(csv.without_bom(file, true)))
  kept(body_of(rows), header.positions_in(rows.first() else [], names), skipping)
}

// The rows that `next` has yet to return.
pub spec fn Sheet.remaining(self) -> List<List<List<u8>>> {
  kept(all_rows(@reader.remaining()), @positions, @skipping)
}

spec fn all_rows(text: [u8]) -> List<List<List<u8>>> { csv.table_of(text, ',') }

// The header is the first row that isn't blank.
spec fn from_header(rows: [List<List<u8>>]) -> List<List<List<u8>>> {
  if rows.first() is some(row) and visible.shows_nothing(row) {
    from_header(rows[1..])
  } else {
    rows
  }
}

spec fn body_of(rows: [List<List<u8>>]) -> List<List<List<u8>>> {
  if rows.is_empty() { [] } else { rows[1..] }
}

// The wanted cells of each row that isn't skipped.
spec fn kept(
  rows: [List<List<u8>>],
  positions: [Int?],
  skipping: Skipping,
) -> List<List<List<u8>>> {
  rows.filter(row => not is_skipped(row, positions, skipping)).map(row => picked(row, positions))
}

spec fn is_skipped(row: [List<u8>], positions: [Int?], skipping: Skipping) -> Bool {
  match skipping {
    :empty_lines => row.size == 1 and every c in utf8_chars(row[0]) { is_blank_char(c) }
    :blank_rows => visible.shows_nothing(picked(row, positions))
  }
}

spec fn picked(row: [List<u8>], positions: [Int?]) -> List<List<u8>> {
  positions.map(position => if position is some(at) { row.get(at) else [] } else { [] })
}

pub fn Sheet.new(file: [u8], columns: [Column], skipping: Skipping) -> Sheet {
  claim if succeeds {
    result.remaining() == rows_in(file, header.names_of(columns), skipping)
  }

  // csv.named_reader would refuse a repeated heading, even of a column that's ignored.
  var reader = csv.reader(as_text(file), ',')
  headings = read_header(edit reader)
  positions = header.locate(reader.line, headings, columns)
  Sheet { reader, width: headings.size, positions, skipping }
}

// Returns the next row's cells, in the order of the columns that were asked for. A column that the
// file leaves out has empty cells.
pub fn Sheet.next(edit self) -> List<Text>? {
  claim if succeeds and result is some(cells) {
    (old self).remaining() == [cells.map(cell => cell.bytes)] + @remaining()
  }

  claim if succeeds and result is none { (old self).remaining().is_empty() }

  loop {
    invariant @remaining() == (old self).remaining()

    if not advance(edit @reader) { return none }
    if not @skips(@reader.row) { break }
  }

  if @reader.row.size != @width {
    fail malformed(csv.ParseError { line: @reader.line, kind: :wrong_cell_count })
  }

  @positions.map(position => if position is some(at) { copy @reader.row[at] } else { "" })
}

// The line on which the latest row starts.
pub fn Sheet.line(self) -> Int { @reader.line }

fn Sheet.skips(self, row: [Text]) -> Bool {
  claim if result or row.size == @width {
    result == is_skipped(row.map(cell => cell.bytes), @positions, @skipping)
  }

  match @skipping {
    :empty_lines => row is [only] and only.is_blank()

    // In a row of another width, there's no telling which cells are in ignored columns.
    :blank_rows if row.size != @width => visible.are_blank(row)
    :blank_rows => @positions.all(position => if position is some(at) {
      visible.is_blank(row[at])
    } else {
      true
    })
  }
}

fn as_text(file: [u8]) -> Str {
  if file.utf8() is some(text) { return text }

  bad_line = file.split('\n').list().find_where(line => line.utf8() is none)
    else panic("a file whose lines are all UTF-8 is UTF-8")
  fail Mistake { line: bad_line + 1, message: "the text isn't UTF-8" }
}

// Returns the cells of the first row that isn't blank, and no cells if there's no such row.
fn read_header(edit reader: csv.Reader) -> List<Text> {
  proved require reader.separator_byte() == ',' and not reader.is_exact()
  spec rows = from_header(all_rows((old reader).remaining()))

  claim reader.separator_byte() == ',' and not reader.is_exact()
  claim if succeeds {
    result.map(heading => heading.bytes) == (rows.first() else [])
  }

  claim if succeeds { all_rows(reader.remaining()) == body_of(rows) }

  loop {
    invariant from_header(all_rows(reader.remaining())) == rows

    if not advance(edit reader) { return [] }
    if not visible.are_blank(reader.row) { return reader.row }
  }
}

// Reads one more row, and returns whether there was one.
fn advance(edit reader: csv.Reader) -> Bool {
  proved require reader.separator_byte() == ',' and not reader.is_exact()
  spec rows = all_rows((old reader).remaining())

  claim reader.separator_byte() == ',' and not reader.is_exact()
  claim if succeeds and result {
    rows == [reader.row.map(cell => cell.bytes)] + all_rows(reader.remaining())
  }

  claim if succeeds and not result { rows.is_empty() and all_rows(reader.remaining()).is_empty() }

  reader.next() catch e { fail malformed(e) }
}

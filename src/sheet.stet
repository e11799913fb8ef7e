// Reads the named columns of a CSV file that has a header.
import csv

// What's wrong with an input file, and on which line, counted from 1.
pub data Mistake { line: Int, message: Text }

// `positions` says where in a row each of the wanted columns is.
pub type Sheet { reader: csv.Reader, positions: List<Int> }
  claim @reader.separator_byte() == ',' and not @reader.is_exact()
  claim every position in @positions { 0 <= position < @reader.names.size }

// A file's rows after its header, in order, each with the cells that are under these headings.
pub spec fn rows_in(file: [u8], columns: [Text]) -> List<List<List<u8>>> {
  picked(body_of(file), columns.map(column => headings_of(file).find(column.bytes) else -1))
}

spec fn table_in(file: [u8]) -> List<List<List<u8>>> {
  csv.table_of(csv.without_bom(file, true), ',')
}

spec fn headings_of(file: [u8]) -> List<List<u8>> {
  (table_in(file).first() else []).map(heading => heading.trim().lower_ascii())
}

spec fn body_of(file: [u8]) -> List<List<List<u8>>> {
  if table_in(file).is_empty() { [] } else { table_in(file)[1..] }
}

spec fn picked(rows: [List<List<u8>>], positions: [Int]) -> List<List<List<u8>>> {
  rows.map(row => positions.map(position => row.get(position) else []))
}

// The rows that `next` has yet to return.
pub spec fn Sheet.remaining(self) -> List<List<List<u8>>> {
  picked(csv.table_of(@reader.remaining(), ','), @positions)
}

// Headings may be in any order and case, and other columns are ignored.
pub fn Sheet.new(file: [u8], columns: [Text]) -> Sheet {
  claim if succeeds { result.remaining() == rows_in(file, columns) }

  text = as_text(file)
  reader = open(text) catch e { fail malformed(e) }
  var positions = List<Int>()
  for at, column in columns {
    invariant positions.size == at and every i in 0..at {
      0 <= positions[i] < reader.names.size
        and headings_of(file).find(columns[i].bytes) == positions[i]
    }

    position = reader.names.find(column)
      else fail Mistake { line: reader.line, message: "the header has no column \"{column}\"" }
    positions.push(position)
  }

  Sheet { reader, positions }
}

// Returns the next row's cells, in the order of the columns that were asked for.
pub fn Sheet.next(edit self) -> List<Text>? {
  claim if succeeds and result is some(cells) {
    (old self).remaining() == [cells.map(cell => cell.bytes)] + @remaining()
  }

  claim if succeeds and result is none { (old self).remaining().is_empty() }

  has_row = @reader.next() catch e { fail malformed(e) }
  if not has_row { return none }
  @positions.map(position => copy @reader.row[position])
}

// The line on which the latest row starts.
pub fn Sheet.line(self) -> Int { @reader.line }

fn as_text(file: [u8]) -> Str {
  if file.utf8() is some(text) { return text }

  bad_line = file.split('\n').list().find_where(line => line.utf8() is none)
    else panic("a file whose lines are all UTF-8 is UTF-8")
  fail Mistake { line: bad_line + 1, message: "the text isn't UTF-8" }
}

fn open(text: Str) -> csv.Reader {
  claim if succeeds { result.separator_byte() == ',' and not result.is_exact() }
  claim if succeeds { result.names.map(name => name.bytes) == headings_of(text) }
  claim if succeeds { csv.table_of(result.remaining(), ',') == body_of(text) }

  var reader = csv.named_reader(text, ',')
  proof csv.table_splits_at_first_record(reader.names, csv.without_bom(text, true), ',')
  reader.rename_columns(name => name.trim().lower_ascii())
  reader
}

fn malformed(error: csv.ParseError) -> Mistake {
  hint = if error.kind is :wrong_cell_count {
    " (a cell that has a comma needs quotes)"
  } else {
    ""
  }

  Mistake { line: error.line, message: "{error.kind.message()}{hint}" }
}

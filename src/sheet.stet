// Reads the named columns of a CSV file that has a header.
import csv

// What's wrong with an input file, and on which line, counted from 1.
pub data Mistake { line: Int, message: Text }

// Calls `handle` with each row's line number, and its cells in the order of `columns`. Headings may
// be in any order and case, and other columns are ignored.
pub fn each_row<E>(file: [u8], columns: [Text], handle: fn(Int, [Text]) fails E) {
  text = as_text(file)
  var reader = open(text) catch e { fail malformed(e) }
  var positions = List<Int>()
  for column in columns {
    position = reader.names.find(column)
      else fail Mistake { line: reader.line, message: "the header has no column \"{column}\"" }
    positions.push(position)
  }

  loop {
    has_row = reader.next() catch e { fail malformed(e) }
    if not has_row { return }
    handle(reader.line, positions.map(position => copy reader.row[position]))
  }
}

fn as_text(file: [u8]) -> Str {
  if file.utf8() is some(text) { return text }

  bad_line = file.split('\n').list().find_where(line => line.utf8() is none)
    else panic("a file whose lines are all UTF-8 is UTF-8")
  fail Mistake { line: bad_line + 1, message: "the text isn't UTF-8" }
}

fn open(text: Str) -> csv.Reader {
  var reader = csv.named_reader(text, ',')
  reader.rename_columns(name => name.trim().lower_ascii())
  reader
}

fn malformed(error: csv.ParseError) -> Mistake {
  hint = if error.kind is :wrong_cell_count {
    " (a cell that has a comma needs quotes)"
  } else {
    ""
  }

  Mistake { line: error.line, message: "{error.kind.message()}{hint}" }
}

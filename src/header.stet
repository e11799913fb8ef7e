// Finds the columns that are wanted among a header's headings. Those may be in any order and case,
// and any others are ignored.
import csv
import ./mistake { Mistake, malformed }
import ./visible

// A column that's wanted. `name` is in lower case, and a file may leave out one that's optional.
pub data Column { name: Text, is_optional: Bool = false }

pub spec fn names_of(columns: [Column]) -> List<Text> { columns.map(column => column.name) }

// Each column is under the first heading that shows its name, if there is one.
pub spec fn positions_in(headings: [List<u8>], wanted: [Text]) -> List<Int?> {
  names = headings.map(heading => visible.seen_in(heading).lower_ascii())
  wanted.map(name => names.find(name.bytes))
}

// Returns where each of the columns is, or none for an optional one that's left out.
pub fn locate(line: Int, headings: [Text], columns: [Column]) -> List<Int?> {
  claim if succeeds {
    result == positions_in(headings.map(heading => heading.bytes), names_of(columns))
  }

  claim if succeeds {
    every position in result {
      if position is some(at) { 0 <= at < headings.size }
    }
  }

  names = headings.map(heading => name_of(heading))
  for column in columns { refuse_missing_or_repeated(line, names, column) }
  for heading in headings { refuse_near_miss(line, heading, columns) }
  columns.map(column => names.find(column.name))
}

fn name_of(heading: Str) -> Text { visible.as_seen(heading).lower_ascii() }

fn refuse_missing_or_repeated(line: Int, names: [Text], column: Column) {
  count = names.count(name => name == column.name)
  if count == 0 and not column.is_optional {
    fail Mistake { line, message: "the header has no column \"{column.name}\"" }
  }

  if count > 1 {
    fail malformed(csv.ParseError { line, kind: :duplicate_column })
  }
}

// A slip in an optional column's heading would otherwise pass for leaving that column out.
fn refuse_near_miss(line: Int, heading: Str, columns: [Column]) {
  for column in columns {
    if column.is_optional and is_near_miss(name_of(heading), column.name) {
      fail Mistake { line, message: "the heading \"{heading}\" should be \"{column.name}\"" }
    }
  }
}

// Returns whether the two differ, but only in spaces, hyphens, underscores or a final s.
fn is_near_miss(name: Str, column: Str) -> Bool {
  (typed, wanted) = (run_together(name), run_together(column))
  name != column and (typed == wanted or typed == "{wanted}s" or "{typed}s" == wanted)
}

fn run_together(name: Str) -> Text {
  Text.from_chars(name.char_list().filter(c => not c.is_space() and not is_connector(c)))
}

table is_connector(c: Char) -> Bool {
  '-' or '\u{2010}' or '\u{2011}' or '﹣' or '－' => true
  '_' or '＿' => true
  else        => false
}

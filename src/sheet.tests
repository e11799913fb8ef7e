import random

const id_and_note: List<Column> = [Column { name: "id" }, Column { name: "note" }]

const optional_id: List<Column> = [
  Column { name: "id", is_optional: true },
  Column { name: "note" },
]

fn rows_of(
  file: [u8],
  columns: [Column] = id_and_note,
  skipping: Skipping = :empty_lines,
) -> List<Text> {
  var rows = List<Text>(), input = Sheet(file, columns, skipping)
  while input.next() is some(cells) { rows.push("{input.line()}: {cells.join("/")}") }
  rows
}

test "columns are found by name, and others are ignored" {
  expect rows_of("\u{feff}Note,route, ID \r\ndog,7,a\r\n") == ["2: a/dog"]
}

test "columns that are ignored may have the same heading" {
  expect rows_of("id,{each("date,note,date", "Date,note,date", " ,note, ")}\na,1,dog,2\n")
    == ["2: a/dog"]
}

// There are few, so that they often repeat, and some are nearly those of the wanted columns.
table OtherHeading | text: Str {
  empty            | ""
  space            | " "
  date             | "date"
  capitals         | " DATE"
  plural           | "notes"
  longer           | "meter id"
}

data OtherColumn { heading: OtherHeading, cell: Text }

fn quoted_line(cells: [Text]) -> Text {
  cells.map(cell => "\"{cell.replace("\"", "\"\"")}\"").join(",") + "\r\n"
}

fn cells_in(file: [u8]) -> List<List<Text>> {
  var rows = List<List<Text>>(), input = Sheet(file, id_and_note, :empty_lines)
  while input.next() is some(cells) { rows.push(cells) }
  rows
}

test "a file is accepted and gives the same rows, whatever other columns it has and wherever" (
  notes: List<(Text, Text)>,
  others: List<OtherColumn>,
  seed: u64,
) {
  var lines: List<List<Text>> = [["id", "note"] + others.map(other => copy other.heading.text)]
  for (id, note) in notes {
    lines.push([id, note] + others.map(other => copy other.cell))
  }

  var file = ""
  for edit cells in lines {
    var rng = random.new(seed)  // The same seed moves every line's cells in the same way.
    rng.shuffle(edit cells)
    file.add(quoted_line(cells))
  }

  expect cells_in(file) == notes.map(((id, note)) => copy [id, note][..])
}

table Spacing | text: Str {
  space       | " "
  tab         | "\t"
  no_break    | "\u{a0}"
  line_feed   | "\n"
  line_end    | "\r\n"
}

fn empty_lines(spacing: [Spacing]) -> Text { spacing.map(it => it.text).join("") }

test "a file is accepted and gives the same rows, whatever empty lines it has and wherever" (
  before: List<Spacing>,
  notes: List<(List<Spacing>, Text, Text)>,
  after: List<Spacing>,
) {
  var file = "{empty_lines(before)}\nid,note\n"
  for (gap, id, note) in notes { file.add("{empty_lines(gap)}\n{quoted_line([id, note])}") }
  file.add(empty_lines(after))

  expect cells_in(file) == notes.map(((_, id, note)) => copy [id, note][..])
}

test "line numbers count empty lines and line breaks in cells" {
  expect rows_of("id,note\n\na,\"dog,\ngate\"\nb,") == ["3: a/dog,\ngate", "5: b/"]
}

test "a line that has only spaces is an empty line" {
  expect rows_of("id,note\na,dog\n \nb,leak\n\t") == ["2: a/dog", "4: b/leak"]
}

test "a missing column is a mistake, even in an empty file" {
  expect rows_of(each("", "meter,note\n1,dog\n")) fails Mistake {
    line: 1,
    message: "the header has no column \"id\"",
  }
}

test "an optional column is read if it's there, and is empty if it isn't" {
  expect rows_of("note,ID\ndog,a\n", optional_id) == ["2: a/dog"]
  expect rows_of("note,route\ndog,7\n", optional_id) == ["2: /dog"]
}

test "an optional column can't be repeated, and doesn't excuse another" {
  expect rows_of(each("id,note,Id\n", "id,route\n"), optional_id) fails Mistake { line: 1, .. }
}

test "a malformed row is a mistake" {
  expect rows_of(
    each("id,note\n1,dog, gate\n", "id,note\n1\n", "id,note\n1,\"dog\n2,gate\n")
  ) fails Mistake { line: 2, .. }
  expect rows_of("id,note,Note\n") fails Mistake { line: 1, .. }
  expect rows_of("id,note,x,id\n") fails Mistake { line: 1, .. }
}

test "bytes that aren't UTF-8 are a mistake on their line" {
  expect rows_of(concat(["id,note\n1,dog\n2,caf", [0xe9], "\n"])) fails Mistake {
    line: 3,
    message: "the text isn't UTF-8",
  }
}

test "where only empty lines are skipped, a blank row is returned, and must have the header's width" {
  expect rows_of(" ,,\n\u{ad}\nid,note\n , \n") == ["4:  / "]
  expect rows_of("id,note\n{each(",,", "\u{ad}")}\n") fails Mistake { line: 2, .. }
}

test "where blank rows are skipped, so is one of the header's width with text only in other columns" {
  expect rows_of("id,note,why\n,\n\u{ad}\n,,x\n,dog,\n", skipping: :blank_rows) == ["5: /dog"]
  expect rows_of("id,note,why\n,,,x\n", skipping: :blank_rows) fails Mistake { line: 2, .. }
}

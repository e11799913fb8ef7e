// What an analyst can't see in a spreadsheet mustn't change the report, or get the day refused.
import csv
import random
import unicode
import ./mistake { Mistake }
import ./phrase_table
import ./report
import ./search { Finder }

// The cells of both files, each with its header first.
data Day { table_rows: List<List<Text>>, notes: List<List<Text>> }

// One more row for the table. Those from `no_code` on get it refused.
table ExtraRow | cells: Str {
  repeat       | "leak,HAZ,0100,not,,,,"
  spaced       | "gate, SKIP GATE , -7 ,,,,,"
  blank        | ",,,,,,,"
  comment      | ",,,,,,,check this"
  no_code      | "gate, ,7,,,,,"
  no_rank      | "gate,GATE,,,,,,"
  split_rank   | "gate,GATE,1 0,,,,,"
  other_code   | "leak,H AZ,100,,,,,"
}

// The heading of the table's last column, which is ignored unless it gets the table refused.
table ExtraHeading | text: Str {
  comment          | "comment"
  empty            | ""
  repeated         | "Links"
  near             | "Cleared By"
}

// Every column of the table changes the report on these notes.
fn day_with(row: ExtraRow, heading: ExtraHeading) -> Day {
  table_file = """
    phrase,code,rank,negations,exceptions,cleared_by,links,{heading.text}
    leak,HAZ,100,no,no access,fixed,was,
    dog,DOG,40,,,,,
    {row.cells}
    """

  notes = "id,note\n1,no access due to leak\n2,leak was fixed\n,\n3,dog at gate not leak\n"
  Day { table_rows: csv.rows(table_file, ','), notes: csv.rows(notes, ',') }
}

fn saved(rows: [List<Text>]) -> Text {
  var writer = csv.Writer.for_programs(',')
  for row in rows { writer.write_row(row) }
  writer.take_text()
}

// Returns none if the day is refused.
fn Day.coded(self) -> Text? {
  rows = phrase_table.read(saved(@table_rows)) catch Mistake(_) { return none }
  report.code_notes(Finder(rows), saved(@notes)) catch Mistake(_) { return none }
}

// Chooses a range first, since one range has nearly all of the invisible characters.
fn draw_char(edit rng: random.Rng, property: Str) -> Char {
  bounds = unicode.property_ranges(property) else panic("Unicode has this property")
  at = 2 * rng.below(bounds.size / 2)
  Char(bounds[at] + rng.below(bounds[at + 1] - bounds[at] + 1))
}

fn with_invisible(edit rng: random.Rng, cell: Str) -> Text {
  var chars = cell.char_list()
  for _ in 0..rng.below(4) {
    invisible = draw_char(edit rng, "Default_Ignorable_Code_Point")
    chars.insert(rng.below(chars.size + 1), invisible)
  }

  Text.from_chars(chars)
}

fn draw_spaces(edit rng: random.Rng) -> Text {
  var spaces = ""
  for _ in 0..rng.below(3) { spaces.push_char(draw_char(edit rng, "White_Space")) }
  spaces
}

fn padded(edit rng: random.Rng, cell: Str) -> Text {
  before = draw_spaces(edit rng)
  after = draw_spaces(edit rng)
  with_invisible(edit rng, "{before}{cell}{after}")
}

test "some of the plain days are accepted, and the others are refused" {
  (row, extra) = (each(ExtraRow.all), each(ExtraHeading.all))
  expect (day_with(row, extra).coded() is not none)
    == (Int(row) < Int(ExtraRow.no_code) and extra is :comment | :empty)
}

test "spaces around a heading, and invisible characters in it, change nothing" (
  row: ExtraRow,
  extra: ExtraHeading,
  seed: u64,
) {
  var rng = random.new(seed), day = day_with(row, extra)
  for edit heading in day.table_rows[0] { heading = padded(edit rng, heading) }
  for edit heading in day.notes[0] { heading = padded(edit rng, heading) }

  expect day.coded() == day_with(row, extra).coded()
}

test "invisible characters in a code or a rank change nothing" (row: ExtraRow, seed: u64) {
  var rng = random.new(seed), day = day_with(row, :comment)
  for edit cells in day.table_rows {
    for at in 1..=2 { cells[at] = with_invisible(edit rng, cells[at]) }
  }

  expect day.coded() == day_with(row, :comment).coded()
}

fn draw_blank_row(edit rng: random.Rng) -> List<Text> {
  var cells = List<Text>()
  for _ in 0..=rng.below(10) {
    cells.push(if rng.below(2) == 0 { "" } else { padded(edit rng, "") })
  }

  cells
}

test "rows of blank cells, anywhere in the table or above the notes' header, change nothing" (
  row: ExtraRow,
  extra: ExtraHeading,
  seed: u64,
) {
  var rng = random.new(seed), day = day_with(row, extra)
  for _ in 0..rng.below(5) {
    blank = draw_blank_row(edit rng)
    day.table_rows.insert(rng.below(day.table_rows.size + 1), blank)
  }

  for _ in 0..rng.below(3) { day.notes.insert(0, draw_blank_row(edit rng)) }

  expect day.coded() == day_with(row, extra).coded()
}

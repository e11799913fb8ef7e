// Compares the whole path from CSV to CSV with a slow model of the spec. The model works on the
// generated tokens, so it shares nothing with the program, not even the splitting of words.
import csv
import random
import ./phrase_table
import ./report
import ./search { Finder }

// ## The model

// There are few tokens so that phrases often overlap, and some are parts of others.
table Token | text: Str {
  no        | "no"
  nor       | "nor"
  est       | "est"
  west      | "west"
  dog       | "dog"
  but       | "but"
  can       | "can"
  cannot    | "can't"
  five      | "5"
  fraction  | "1.5"
  time      | "10:30"
  without   | "w/o"
  cafe      | "café"
}

// `shown` is how the report writes the gap, where a phrase has it.
table Gap | text: Str | shown: Str | ends_clause: Bool {
  space   | " "       | " "        | false
  spaces  | " \t"     | " "        | false
  hyphen  | "-"       | "-"        | false
  symbol  | " & "     | " & "      | false
  comma   | ", "      | ", "       | true
  dash    | " - "     | " - "      | true
  bracket | "]"       | "]"        | true
  bar     | " | "     | " | "      | true
  bullet  | " • "     | " • "      | true
  stop    | "。"      | "。"       | true
  newline | "\n"      | " "        | true
}

// A word of a note or a phrase, with what comes before it.
data Typed { gap: Gap, token: Token, in_capitals: Bool = false }

data Row {
  phrase: List<Typed>,
  code: Text,
  rank: Int,
  negations: List<Token>,
  exceptions: List<List<Typed>>,
  remarks: List<List<Typed>> = [],
  links: List<Token> = [],
}

fn Typed.word(self) -> Text {
  if @in_capitals { @token.text.upper_ascii() } else { @token.text }
}

fn Typed.begins_clause(self) -> Bool { @gap.ends_clause or @token is :but }

fn written(all: [Typed]) -> Text { all.map(it => "{it.gap.text}{it.word()}").join("") }

fn shown(phrase: [Typed]) -> Text {
  phrase.map(it => "{it.gap.shown}{it.word()}").join("").trim()
}

// In the table a line break is only spacing, as in a cell that was wrapped.
fn as_read(phrase: [Typed]) -> List<Typed> {
  phrase.map(it => if it.gap is :newline { Typed { ..it, gap: :space } } else { it })
}

fn is_at(phrase: [Typed], note: [Typed], start: Int) -> Bool {
  if start + phrase.size > note.size { return false }
  for i, wanted in as_read(phrase) {
    if note[start + i].token != wanted.token { return false }
    if i > 0 and note[start + i].begins_clause() != wanted.begins_clause() { return false }
  }

  true
}

// Marks each word of the note that's in one of the row's exceptions.
fn excepted_words(row: Row, note: [Typed]) -> List<Bool> {
  var marks = List.filled(note.size, false)
  for exception in row.exceptions {
    for start in 0..note.size {
      if not is_at(exception, note, start) { continue }
      for at in start..start + exception.size { marks[at] = true }
    }
  }

  marks
}

fn is_negated(row: Row, note: [Typed], start: Int) -> Bool {
  is_excepted = excepted_words(row, note)
  for at in reverse 0..start {
    if note[at + 1].begins_clause() { return false }
    if row.negations.has(note[at].token) and (at == start - 1 or not is_excepted[at]) {
      return true
    }
  }

  false
}

// Each reason for a remark after a phrase not to clear it.
type Obstacle =
  | too_far
  | not_a_link
  | two_clause_ends
  | runs_on_in_next_clause
  | runs_on_after_negation
  | excepted

// Returns each place after the phrase where the note has a remark, with all that's in its way.
fn remarks_after(row: Row, note: [Typed], start: Int) -> List<(Int, List<Obstacle>)> {
  var places = List<(Int, List<Obstacle>)>()
  after = start + row.phrase.size
  for at in after..note.size {
    for remark in row.remarks {
      if not is_at(remark, note, at) { continue }

      end = at + remark.size
      clause_ends = note[after..at + 1].count(it => it.begins_clause())
      runs_on = end < note.size and not note[end].begins_clause()
      var obstacles = List<Obstacle>()
      if at - after > 5 { obstacles.push(:too_far) }
      if note[after..at].any(it => not row.links.has(it.token)) { obstacles.push(:not_a_link) }
      if clause_ends > 1 { obstacles.push(:two_clause_ends) }
      if runs_on and clause_ends == 1 { obstacles.push(:runs_on_in_next_clause) }
      if runs_on and row.negations.has(note[end - 1].token) {
        obstacles.push(:runs_on_after_negation)
      }

      if excepted_words(row, note)[at..end].has(true) { obstacles.push(:excepted) }
      places.push((at, obstacles))
    }
  }

  places
}

fn cleared_at(row: Row, note: [Typed], start: Int) -> Int? {
  remarks_after(row, note, start).filter(place => place.1.is_empty()).map(place => place.0).min()
}

fn Row.has_phrase(self, phrase: [Typed]) -> Bool {
  @phrase.size == phrase.size and is_at(@phrase, as_read(phrase), 0)
}

// A row that repeats an earlier row's phrase adds its lists to that row.
fn joined(rows: [Row]) -> List<Row> {
  var all = List<Row>()
  for row in rows {
    at = all.find_where(earlier => earlier.has_phrase(row.phrase)) else {
      all.push(row)
      continue
    }

    edit earlier = all[at]
    earlier.phrase = [earlier.phrase, row.phrase].sorted_by(phrase => shown(phrase))[0]
    earlier.negations.extend(row.negations)
    earlier.exceptions.extend(row.exceptions)
    earlier.remarks.extend(row.remarks)
    earlier.links.extend(row.links)
  }

  all
}

// Tries every rank from the highest, every start from the earliest and every length from the
// longest.
fn expected_cells(rows: [Row], note: [Typed]) -> List<Text> {
  var code = "", standing = List<Text>(), cancelled = List<Text>()
  for rank in reverse 0..3 {
    for start in 0..note.size {
      for length in reverse 1..4 {
        for row in rows {
          if row.rank != rank or row.phrase.size != length or not is_at(row.phrase, note, start) {
            continue
          }

          label = "{shown(row.phrase)} [{row.code} rank {rank} word {start + 1}"
          if is_negated(row, note, start) {
            cancelled.push("{label}]")
          } else if cleared_at(row, note, start) is some(at) {
            cancelled.push("{label} cleared at word {at + 1}]")
          } else {
            if standing.is_empty() { code = row.code }
            standing.push("{label}]")
          }
        }
      }
    }
  }

  decided_by = if standing.is_empty() { "" } else { standing.remove(0) }
  [code, decided_by, standing.join("; "), cancelled.join("; ")]
}

// ## Running the program

fn spaced(tokens: [Token]) -> Text { tokens.map(token => token.text).join(" ") }

fn pieces_cell(pieces: [List<Typed>]) -> Text { "\"{pieces.map(it => written(it)).join(";")}\"" }

fn actual_rows(rows: [Row], notes: [List<Typed>]) -> List<List<Text>> {
  has_exceptions = rows.any(row => not row.exceptions.is_empty())
  has_remarks = rows.any(row => not row.remarks.is_empty())
  var table_file = "phrase,code,rank,negations", notes_file = "id,note\n"
  if has_exceptions { table_file.add(",exceptions") }
  if has_remarks { table_file.add(",cleared_by,links") }
  for row in rows {
    table_file.add("\n\"{written(row.phrase)}\",{row.code},{row.rank},{spaced(row.negations)}")
    if has_exceptions { table_file.add(",{pieces_cell(row.exceptions)}") }
    if has_remarks {
      table_file.add(",{pieces_cell(row.remarks)},{spaced(row.links)}")
    }
  }

  table_file.add("\n")
  for id, note in notes { notes_file.add("{id},\"{written(note)}\"\n") }
  csv.rows(report.code_notes(Finder(phrase_table.read(table_file)), notes_file), ',').split_off(1)
}

// ## Comparing the two on drawn days

fn draw_tokens(edit rng: random.Rng, from: [Token], count: Int) -> List<Token> {
  var tokens = List<Token>()
  for _ in 0..count { tokens.push(from[rng.below(from.size)]) }
  tokens
}

// Half of the gaps are spaces, so that clauses are long enough for a negation to matter.
fn draw_words(edit rng: random.Rng, from: [Token], count: Int) -> List<Typed> {
  var all = List<Typed>()
  for token in draw_tokens(edit rng, from, count) {
    gap: Gap = if rng.below(2) == 0 { :space } else { Gap.all[rng.below(Gap.all.size)] }
    all.push(Typed { gap, token, in_capitals: rng.below(4) == 0 })
  }

  all
}

// Draws up to seven exceptions or remarks, of one to three words. They're taken from the notes so
// that they're often found, but get new gaps. The table would refuse one that has a clause end
// inside it.
fn draw_pieces(edit rng: random.Rng, notes: [List<Typed>]) -> List<List<Typed>> {
  var pieces = List<List<Typed>>()
  all = notes.flat_map(note => copy note)
  for _ in 0..rng.below(8) {
    length = 1 + rng.below(3)
    start = rng.below(all.size - length + 1)
    pieces.push(all[start..start + length].flat_map(it => draw_words(edit rng, [it.token], 1)))
  }

  pieces.filter(piece => not piece[1..].any(it => it.begins_clause()))
}

// Draws up to 40 different phrases of one to three words, with only three ranks so that many tie.
fn draw_table(edit rng: random.Rng, from: [Token], notes: [List<Typed>]) -> List<Row> {
  var rows = List<Row>()
  for number in 0..rng.below(41) {
    length = 1 + rng.below(3)
    phrase = draw_words(edit rng, from, length)
    negation_count = rng.below(3)
    negations = draw_tokens(edit rng, from, negation_count)
    if rows.any(row => row.has_phrase(phrase)) { continue }

    exceptions = draw_pieces(edit rng, notes)
    rows.push(Row { phrase, code: "C{number}", rank: rng.below(3), negations, exceptions })
  }

  rows
}

// A table and ten notes, all made of the same five tokens at most, so that long phrases match too.
fn draw_day(edit rng: random.Rng) -> (List<Row>, List<List<Typed>>) {
  tokens = draw_tokens(edit rng, Token.all, 5)
  var notes = List<List<Typed>>()
  for length in 0..10 { notes.push(draw_words(edit rng, tokens, length)) }
  (draw_table(edit rng, tokens, notes), notes)
}

// Most words are links, so that remarks are often far from their phrases. The table would refuse a
// link that's a negation.
fn with_remarks(edit rng: random.Rng, take rows: List<Row>, notes: [List<Typed>]) -> List<Row> {
  for edit row in rows {
    row.remarks = draw_pieces(edit rng, notes)
    row.links = draw_tokens(edit rng, Token.all, 25).filter(token => not row.negations.has(token))
  }

  rows
}

// Chance seldom gives a long run of links, so these notes are a phrase, up to six links and a
// remark.
fn draw_link_runs(edit rng: random.Rng, rows: [Row]) -> List<List<Typed>> {
  var notes = List<List<Typed>>()
  for row in rows
      .filter(it => not it.remarks.is_empty() and not it.links.is_empty())
      .first_items(5) {
    count = rng.below(7)
    links = draw_tokens(edit rng, row.links, count).map(token => Typed { gap: :space, token })
    notes.push(as_read(row.phrase) + links + row.remarks[rng.below(row.remarks.size)])
  }

  notes
}

test "the report matches the model, in any order of the table's rows and of their cells' lists" (
  seed: u64,
  other_notes: List<List<Typed>>,
) {
  var rng = random.new(seed)
  (drawn_rows, drawn_notes) = draw_day(edit rng)
  clearing_rows = with_remarks(edit rng, drawn_rows, drawn_notes)
  notes = drawn_notes + draw_link_runs(edit rng, clearing_rows) + other_notes
  plain_rows = drawn_rows.map(row => Row { ..row, exceptions: [] })
  for first_order in [plain_rows, drawn_rows, clearing_rows] {
    var rows = copy first_order, expected = List<List<Text>>()
    for id, note in notes { expected.push(["{id}"] + expected_cells(rows, note)) }

    expect actual_rows(rows, notes) == expected
    rng.shuffle(edit rows)
    for edit row in rows {
      rng.shuffle(edit row.exceptions)
      rng.shuffle(edit row.remarks)
      rng.shuffle(edit row.links)
    }

    expect actual_rows(rows, notes) == expected
  }
}

// Gives the phrase new capitals, and new gaps that divide it into the same clauses.
fn retyped(edit rng: random.Rng, phrase: [Typed]) -> List<Typed> {
  var all = List<Typed>()
  for it in as_read(phrase) {
    gaps = Gap.all.filter(gap => gap is not :newline and gap.ends_clause == it.gap.ends_clause)
    all.push(Typed { ..it, gap: gaps[rng.below(gaps.size)], in_capitals: rng.below(4) == 0 })
  }

  all
}

// Deals each row's lists out among one to three rows, and shuffles them all.
fn dealt_out(edit rng: random.Rng, rows: [Row]) -> List<Row> {
  var all = List<Row>()
  for row in rows {
    var shares = List<Row>()
    for _ in 0..=rng.below(3) {
      phrase = retyped(edit rng, row.phrase)
      shares.push(Row { phrase, code: row.code, rank: row.rank, negations: [], exceptions: [] })
    }

    count = shares.size
    for it in row.negations { shares[rng.below(count)].negations.push(it) }
    for it in row.exceptions { shares[rng.below(count)].exceptions.push(it) }
    for it in row.remarks { shares[rng.below(count)].remarks.push(it) }
    for it in row.links { shares[rng.below(count)].links.push(it) }
    all.append(shares)
  }

  rng.shuffle(edit all)
  all
}

test "repeated phrases match the model, in any order and with copies pasted anywhere" (seed: u64) {
  var rng = random.new(seed)
  (drawn_rows, drawn_notes) = draw_day(edit rng)
  whole_rows = with_remarks(edit rng, drawn_rows, drawn_notes)
  notes = drawn_notes + draw_link_runs(edit rng, whole_rows)
  var rows = dealt_out(edit rng, whole_rows), expected = List<List<Text>>()
  joined_rows = joined(rows)
  for id, note in notes { expected.push(["{id}"] + expected_cells(joined_rows, note)) }

  expect actual_rows(rows, notes) == expected
  for _ in 0..rows.size / 2 {
    pasted = rows[rng.below(rows.size)]
    rows.insert(rng.below(rows.size + 1), pasted)
  }

  expect actual_rows(rows, notes) == expected
  rng.shuffle(edit rows)
  expect actual_rows(rows, notes) == expected
}

// ## What the draws reach
// The comparisons above would still pass if their draws stopped reaching the cases that they're
// for.

// The note has the row's phrase from `start` on.
data Place { row: Row, note: List<Typed>, start: Int }

// Returns every place where a note has a phrase, on 50 days that are drawn as above.
fn drawn_places(has_remarks: Bool) -> List<Place> {
  var rng = random.new(1), places = List<Place>()
  for _ in 0..50 {
    (drawn_rows, drawn_notes) = draw_day(edit rng)
    rows = if has_remarks { with_remarks(edit rng, drawn_rows, drawn_notes) } else { drawn_rows }
    for note in drawn_notes + draw_link_runs(edit rng, rows) {
      for row in rows {
        for start in 0..note.size {
          if is_at(row.phrase, note, start) { places.push(Place { row, note, start }) }
        }
      }
    }
  }

  places
}

test "the drawn notes have each hard kind of phrase, both negated and not" {
  want_negated = each(false, true)
  found = drawn_places(has_remarks: false)
    .filter(it => is_negated(it.row, it.note, it.start) == want_negated)
    .map(it => copy it.row.phrase)

  for token in Token.all {
    expect found.any(phrase => phrase.any(it => it.token == token))
  }

  expect found.any(phrase => as_read(phrase[1..]).any(it => it.gap.ends_clause))
  expect found.any(phrase => phrase[1..].any(it => it.token is :but and not it.gap.ends_clause))
  expect found.any(phrase => phrase.size == 3)
}

// What became of a phrase that has one of its negations earlier in the clause, inside an exception.
type Fate = saved | negated_by_neighbor | negated_by_another

// Only exceptions of several words count here, since they're the harder ones to find.
fn fate_of(row: Row, note: [Typed], start: Int) -> Fate? {
  longer = row.exceptions.filter(exception => exception.size > 1)
  is_excepted = excepted_words(Row { ..row, exceptions: longer }, note)
  clause_start = note[..start + 1].find_last_where(it => it.begins_clause()) else 0
  for at in reverse clause_start..start {
    if not row.negations.has(note[at].token) or not is_excepted[at] { continue }
    if not is_negated(row, note, start) { return :saved }
    return if at == start - 1 { :negated_by_neighbor } else { :negated_by_another }
  }

  none
}

test "the drawn notes have excepted negations, before phrases that stand and that don't" {
  fates =
    Set.of(drawn_places(has_remarks: false).filter_map(it => fate_of(it.row, it.note, it.start)))
  expect fates.size == Fate.all.size
}

test "the drawn notes have phrases cleared at each distance, and kept by each obstacle alone" {
  var distances = Set<Int>(), obstacles = Set<Obstacle>()
  for place in drawn_places(has_remarks: true) {
    Place { row, note, start } = place
    if is_negated(row, note, start) { continue }
    if cleared_at(row, note, start) is some(at) {
      distances.add(at - start - row.phrase.size)
      continue
    }

    for (_, in_the_way) in remarks_after(row, note, start) {
      if in_the_way is [only] { obstacles.add(only) }
    }
  }

  expect distances == Set.of([0, 1, 2, 3, 4, 5])
  expect obstacles.size == Obstacle.all.size
}

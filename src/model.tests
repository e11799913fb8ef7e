// Compares the whole path from CSV to CSV with a slow model of the spec. The model works on the
// generated tokens, so it shares nothing with the program, not even the splitting of words.
import csv
import random
import ./phrase_table
import ./report
import ./search { Finder }

// There are few tokens so that phrases often overlap, and some are parts of others.
type Token = no | nor | est | west | dog

table Gap | text: Str | ends_clause: Bool {
  space   | " "       | false
  spaces  | " \t"     | false
  hyphen  | "-"       | false
  comma   | ", "      | true
  newline | "\n"      | true
}

data Typed { gap: Gap, token: Token, in_capitals: Bool = false }
data Row { tokens: List<Token>, code: Text, rank: Int, negations: List<Token> }

fn spaced(tokens: [Token]) -> Text { tokens.map(token => token.name).join(" ") }

fn is_at(row: Row, note: [Typed], start: Int) -> Bool {
  if start + row.tokens.size > note.size { return false }
  for i, token in row.tokens {
    if note[start + i].token != token or (i > 0 and note[start + i].gap.ends_clause) {
      return false
    }
  }

  true
}

fn is_cancelled(row: Row, note: [Typed], start: Int) -> Bool {
  for at in reverse 0..start {
    if note[at + 1].gap.ends_clause { return false }
    if row.negations.has(note[at].token) { return true }
  }

  false
}

// Tries every rank from the highest, every start from the earliest and every length from the
// longest.
fn expected_cells(rows: [Row], note: [Typed]) -> List<Text> {
  var code = "", standing = List<Text>(), cancelled = List<Text>()
  for rank in reverse 0..3 {
    for start in 0..note.size {
      for length in reverse 1..4 {
        for row in rows {
          if row.rank != rank or row.tokens.size != length or not is_at(row, note, start) {
            continue
          }

          label = "{spaced(row.tokens)} [{row.code} rank {rank} word {start + 1}]"
          if is_cancelled(row, note, start) {
            cancelled.push(label)
          } else {
            if standing.is_empty() { code = row.code }
            standing.push(label)
          }
        }
      }
    }
  }

  decided_by = if standing.is_empty() { "" } else { standing.remove(0) }
  [code, decided_by, standing.join("; "), cancelled.join("; ")]
}

fn actual_rows(rows: [Row], notes: [List<Typed>]) -> List<List<Text>> {
  var table_file = "phrase,code,rank,negations\n", notes_file = "id,note\n"
  for row in rows {
    table_file.add("{spaced(row.tokens)},{row.code},{row.rank},{spaced(row.negations)}\n")
  }

  for id, note in notes {
    pieces = note.map(
      it => "{it.gap.text}{if it.in_capitals { it.token.name.upper_ascii() } else { it.token.name }}"
    )
    notes_file.add("{id},\"{pieces.join("")}\"\n")
  }

  csv.rows(report.code_notes(Finder(phrase_table.read(table_file)), notes_file), ',').split_off(1)
}

fn draw_tokens(edit rng: random.Rng, count: Int) -> List<Token> {
  var tokens = List<Token>()
  for _ in 0..count { tokens.push(Token.all[rng.below(Token.all.size)]) }
  tokens
}

// Draws up to 40 different phrases of one to three words, with only three ranks so that many tie.
fn draw_table(edit rng: random.Rng) -> List<Row> {
  var rows = List<Row>()
  for number in 0..rng.below(41) {
    length = 1 + rng.below(3)
    tokens = draw_tokens(edit rng, length)
    negation_count = rng.below(3)
    negations = draw_tokens(edit rng, negation_count)
    if rows.any(row => row.tokens == tokens) { continue }
    rows.push(Row { tokens, code: "C{number}", rank: rng.below(3), negations })
  }

  rows
}

test "the report matches the model, in any order of the table's rows" (
  seed: u64,
  notes: List<List<Typed>>,
) {
  var rng = random.new(seed)
  var rows = draw_table(edit rng), expected = List<List<Text>>()
  for id, note in notes { expected.push(["{id}"] + expected_cells(rows, note)) }

  expect actual_rows(rows, notes) == expected
  rng.shuffle(edit rows)
  expect actual_rows(rows, notes) == expected
}

// Reads the analysts' table, and refuses a row that could never match or is ambiguous.
import unicode
import ./ranking { Phrase }
import ./search
import ./sheet { Mistake, Sheet }
import ./words { Word }

const columns: List<Text> = ["phrase", "code", "rank", "negations", "exceptions"]

spec fn is_filled(cells: [List<u8>]) -> Bool {
  not every cell in cells {
    every c in utf8_chars(cell) { is_blank_char(c) }
  }
}

pub fn read(file: [u8]) -> List<Phrase> {
  spec given = sheet.rows_in(file, columns)

  claim if succeeds { search.is_usable(result) }

  // No row is dropped but a blank one, and no phrase is made up.
  claim if succeeds { result.size == given.count(cells => is_filled(cells)) }

  // In the report, an empty code can only mean that a note has none.
  claim if succeeds {
    every phrase in result { not phrase.code.is_empty() }
  }

  var phrases = List<Phrase>(), line_by_key = Map<Text, Int>()
  var input = Sheet(file, columns, optional: ["exceptions"])
  while input.next() is some(cells) {
    spec done = given.size - input.remaining().size

    invariant 0 <= done and input.remaining() == given[done..]
    invariant phrases.size == given[..done].count(each => is_filled(each))
    invariant every phrase in phrases { line_by_key.has(search.key_of(phrase)) }

    // A spreadsheet saves a blank row as a row of empty cells.
    if cells.all(cell => cell.is_blank()) { continue }

    line = input.line()
    phrase = read_row(line, cells)
    key = search.key_of(phrase)
    if line_by_key.get(key) is some(first) {
      fail Mistake { line, message: "the phrase \"{phrase.text}\" is already on line {first}" }
    }

    line_by_key[key] = line
    phrases.push(phrase)
  }

  phrases
}

fn read_row(line: Int, cells: [Text]) -> Phrase {
  claim if succeeds {
    words.split(result.text).size > 0 and not result.code.is_empty()
  }

  text = unicode.words(cells[0]).join(" ")
  refuse_signs(line, "phrase", text)
  if words.split(text).is_empty() { fail Mistake { line, message: "the phrase has no words" } }

  // In the report, an empty code means that a note has none.
  code = unicode.trim(cells[1])
  if code.is_empty() { fail Mistake { line, message: "the code is empty" } }

  rank = unicode.trim(cells[2]).to_int() else fail Mistake {
    line,
    message: "the rank \"{cells[2]}\" isn't a whole number that fits in 64 bits",
  }

  negations = unicode.words(cells[3]).map(typed => read_negation(line, typed))
  pieces = cells[4].split(';').filter(piece => not piece.is_blank())
  exceptions = pieces.map(piece => read_exception(line, unicode.trim(piece)))
  Phrase { text, code, rank, negations, exceptions: Frozen.of(exceptions) }
}

// Anything but a single word, such as "no|not", would never cancel its phrase.
fn read_negation(line: Int, typed: Str) -> Text {
  if words.split(typed) is [word] and word.text == words.normalize(typed) { return word.text }

  fail Mistake {
    line,
    message: "the negation \"{typed}\" isn't one word (put only spaces between negations)",
  }
}

// Unlike in a phrase, a line break here ends a clause, since it may stand for a missing semicolon.
fn read_exception(line: Int, typed: Str) -> List<Word> {
  refuse_signs(line, "exception", typed)
  remark = words.split(typed)
  if remark.is_empty() {
    fail Mistake { line, message: "the exception \"{typed}\" has no words" }
  }

  if remark.any(word => word.clause != remark[0].clause) {
    fail Mistake {
      line,
      message: "the exception \"{typed}\" has a clause end inside it (put ; between exceptions)",
    }
  }

  remark
}

// Symbols only separate words, so "pressure <10" would match "pressure >10".
fn refuse_signs(line: Int, kind: Str, typed: Str) {
  for c in typed.chars {
    if is_comparison(c) {
      fail Mistake {
        line,
        message: "the {kind} \"{typed}\" has the sign {c}, but signs aren't matched",
      }
    }
  }
}

table is_comparison(c: Char) -> Bool {
  '<' or '>' or '=' or '≤' or '≥' or '≠'   => true
  '＜'..='＞' or '﹤'..='﹦' or '⁼' or '₌' => true  // other forms of the first three
  else                                     => false
}

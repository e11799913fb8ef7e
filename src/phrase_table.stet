// Reads the analysts' table, and refuses a row that could never match or is ambiguous.
import unicode
import ./header { Column }
import ./joining { Joiner, has_no_negating_link }
import ./mistake { Mistake }
import ./phrase { Phrase, Wordings, Words }
import ./search
import ./sheet { Sheet }
import ./visible
import ./words { Word }

// The table's columns. `read_row` gets a row's cells in this order, whichever order the file has.
table Cell   | is_optional: Bool {
  phrase     | false
  code       | false
  rank       | false
  negations  | false
  exceptions | true
  cleared_by | true
  links      | true
}

const columns: List<Column> =
  Cell.all.map(it => Column { name: it.name, is_optional: it.is_optional })

fn Cell.among(self, cells: [Text]) -> Str { cells[Int(self)] }

// `rows` has what was read from each of `given`, in order.
spec fn are_read_from(rows: [Phrase], given: [List<List<u8>>]) -> Bool {
  rows.size == given.size and every at, row in rows { is_read_from(row, given[at]) }
}

spec fn is_read_from(row: Phrase, given: [List<u8>]) -> Bool {
  any line: Int, cells: List<Text> {
    cells.size == columns.size
      and cells.map(cell => cell.bytes) == given
      and (read_row(line, cells) returns parsed and parsed == row)
  }
}

// Unlike a plain list, this may be of any size in an `any`.
spec data Rows { all: List<Phrase> }

pub fn read(file: [u8]) -> List<Phrase> {
  spec given = sheet.rows_in(file, header.names_of(columns), :blank_rows)

  claim if succeeds { search.is_usable(result) }

  // No row is dropped but a blank one, and no phrase is made up.
  claim if succeeds {
    any rows: Rows {
      are_read_from(rows.all, given) and joining.are_joined(result, rows.all)
    }
  }

  // In the report, an empty code can only mean that a note has none.
  claim if succeeds {
    every phrase in result { not phrase.code.is_empty() }
  }

  // Billing wouldn't know a code that has an invisible character.
  claim if succeeds {
    every phrase in result { visible.has_no_invisible(phrase.code) }
  }

  // Only links may come before a remark, so this keeps "leak not fixed" from being cleared.
  claim if succeeds {
    every phrase in result { has_no_negating_link(phrase, phrase) }
  }

  var joiner = Joiner()
  var input = Sheet(file, columns, skipping: :blank_rows)
  while input.next() is some(cells) {
    spec done = given.size - input.remaining().size

    invariant 0 <= done and input.remaining() == given[done..]
    invariant are_read_from(joiner.rows, given[..done])
    invariant every row in joiner.rows {
      words.split(row.text).size > 0
        and not row.code.is_empty()
        and visible.has_no_invisible(row.code)
    }

    line = input.line()
    joiner.add(line, read_row(line, cells))
  }

  spec rows = Rows { all: joiner.rows }
  prove are_read_from(rows.all, given)
  joiner.into_phrases()
}

fn read_row(line: Int, cells: [Text]) -> Phrase {
  claim if succeeds {
    words.split(result.text).size > 0
      and not result.code.is_empty()
      and visible.has_no_invisible(result.code)
  }

  claim if succeeds { has_no_negating_link(result, result) }

  // The code and the rank are what the analyst sees in their cells.
  claim if succeeds {
    result.code.bytes == visible.seen_in(cells[Int(Cell.code)])
      and parsed_int(visible.seen_in(cells[Int(Cell.rank)])) == result.rank
  }

  text = unicode.words(Cell.phrase.among(cells)).join(" ")
  refuse_signs(line, "phrase", text)
  refuse_list(line, text)
  if words.split(text).is_empty() { fail Mistake { line, message: "the phrase has no words" } }

  // In the report, an empty code means that a note has none.
  code = visible.as_seen(Cell.code.among(cells))
  if code.is_empty() { fail Mistake { line, message: "the code is empty" } }

  rank = visible.as_seen(Cell.rank.among(cells)).to_int() else fail Mistake {
    line,
    message: "the rank \"{Cell.rank.among(cells)}\" isn't a whole number that fits in 64 bits",
  }

  negations = read_negations(line, Cell.negations.among(cells))
  exceptions = read_wordings(line, "exception", Cell.exceptions.among(cells))
  remarks = read_wordings(line, "remark", Cell.cleared_by.among(cells))
  links = read_links(line, Cell.links.among(cells), negations)
  Phrase { text, code, rank, negations, exceptions, remarks, links }
}

// Exceptions are listed with semicolons, but the phrase "leak; leaking" would match neither word.
fn refuse_list(line: Int, phrase: Str) {
  pieces = unicode.split_where(phrase, c => c is ';' | '；')
  if pieces.size > 1 and pieces.count(piece => not words.split(piece).is_empty()) > 1 {
    fail Mistake {
      line,
      message: "the phrase \"{phrase}\" has a semicolon between words (give each phrase its own row)",
    }
  }
}

fn read_negations(line: Int, cell: Str) -> Words {
  Frozen.of(unicode.words(cell).map(typed => read_word(line, "negation", typed)))
}

fn read_links(line: Int, cell: Str, negations: Words) -> Words {
  claim if succeeds {
    every link in result { not negations.has(link) }
  }

  Frozen.of(unicode.words(cell).map(typed => read_link(line, typed, negations)))
}

// Anything but a single word, such as "no|not", would never be found in a note.
fn read_word(line: Int, kind: Str, typed: Str) -> Text {
  if words.split(typed) is [word] and word.text == words.normalize(typed) { return word.text }

  fail Mistake {
    line,
    message: "the {kind} \"{typed}\" isn't one word (put only spaces between {kind}s)",
  }
}

// If "not" were a link, "leak not fixed" would be cleared.
fn read_link(line: Int, typed: Str, negations: Words) -> Text {
  claim if succeeds { not negations.has(result) }

  link = read_word(line, "link", typed)
  if negations.has(link) {
    fail Mistake { line, message: "the link \"{typed}\" is also the row's negation \"{link}\"" }
  }

  link
}

// Reads a cell of exceptions or of remarks.
fn read_wordings(line: Int, kind: Str, cell: Str) -> Wordings {
  pieces = cell.split(';').filter(piece => not piece.is_blank())
  Frozen.of(pieces.map(piece => read_piece(line, kind, unicode.trim(piece))))
}

// Unlike in a phrase, a line break here ends a clause, since it may stand for a missing semicolon.
fn read_piece(line: Int, kind: Str, typed: Str) -> List<Word> {
  refuse_signs(line, kind, typed)
  piece = words.split(typed)
  if piece.is_empty() {
    fail Mistake { line, message: "the {kind} \"{typed}\" has no words" }
  }

  if piece.any(word => word.clause != piece[0].clause) {
    fail Mistake {
      line,
      message: "the {kind} \"{typed}\" has a clause end inside it (put ; between {kind}s)",
    }
  }

  piece
}

// Symbols only separate words, so "pressure <10" would match "pressure >10".
fn refuse_signs(line: Int, kind: Str, typed: Str) {
  for c in typed.chars {
    if is_comparison(c) {
      fail Mistake {
        line,
        message: "the {kind} \"{typed}\" has the sign {c}, but signs aren't matched",
      }
    }
  }
}

table is_comparison(c: Char) -> Bool {
  '<' or '>' or '=' or '≤' or '≥' or '≠'   => true
  '＜'..='＞' or '﹤'..='﹦' or '⁼' or '₌' => true  // other forms of the first three
  else                                     => false
}

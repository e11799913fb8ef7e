// Splits text into words and clauses. Notes, phrases and negation words all go through `split`, so
// they agree on what a word is.
import unicode

// `text` is in lower case. Two words of a text are in the same clause if they have the same
// `clause`, and each clause's is one more than the last's.
pub data Word { text: Text, clause: Size }

// The search marks words off with spaces and clauses with bars, so no word may have either.
pub spec fn are_plain(all: [Word]) -> Bool {
  every word in all {
    word.text.size > 0 and every b in word.text.bytes { b != ' ' and b != '|' }
  }
}

// The prover can't read Unicode's tables, so the build looks these two up.
const marks_are_not_word_chars: Bool = not is_word_char(' ') and not is_word_char('|')

pub fn split(text: Str) -> List<Word> {
  claim are_plain(result)

  prove marks_are_not_word_chars
  chars = normalize(text).char_list()
  var words = List<Word>(), clause = 0, gap_start = 0, at = 0
  while at < chars.size {
    invariant are_plain(words)

    if not is_word_char(chars[at]) {
      at += 1
      continue
    }

    start = at
    var word = ""
    while at < chars.size and (is_word_char(chars[at]) or joins(chars[start..], at - start)) {
      invariant at >= start and (at == start or word.size > 0)
      invariant every b in word.bytes { b != ' ' and b != '|' }

      word.push_char(chars[at])
      at += 1
    }

    if not words.is_empty() and (ends_clause(chars[gap_start..start]) or word == "but") {
      clause += 1
    }

    words.push(Word { text: word, clause })
    gap_start = at
  }

  words
}

// Removes the differences that depend on the keyboard: case, how an accent or an apostrophe was
// typed, variants such as a no-break space, and invisible characters.
pub fn normalize(text: Str) -> Text {
  if text.is_ascii() and not text.has('`') { return text.lower_ascii() }

  var visible = ""
  for c in text.chars {
    if c is '‘' | '’' | 'ʼ' | '´' | '`' | '\u{ff40}' | '\u{1fef}' {
      visible.push('\'')
    } else if is_lettered_sign(c) {
      visible.push(' ')
    } else if not unicode.is_default_ignorable(c) {
      visible.push_char(c)
    }
  }

  unicode.nfkc(unicode.fold_full(unicode.nfkc(visible)))
}

// Returns whether `c` is a sign that NFKC would spell with letters or accents, as it spells № "No".
// Like any other symbol, it should only separate words.
fn is_lettered_sign(c: Char) -> Bool {
  // Unicode counts these as letters: the raised o of "Nº", and an emoji.
  if c is 'º' | 'ᵒ' | 'ℹ' { return true }

  unicode.is_punctuation_or_symbol(c) and unicode.nfkc("{c}").chars.any(part => is_word_char(part))
}

fn is_word_char(c: Char) -> Bool {
  unicode.is_letter(c)
    or unicode.is_digit(c)
    or unicode.category(c) is :nonspacing_mark | :spacing_mark
}

// Returns whether the punctuation at `at` is inside the word that `chars` begins with, as in can't,
// 1.5, 10:30 and w/o.
fn joins(chars: [Char], at: Size) -> Bool {
  before = chars.get(at - 1) else return false
  after = chars.get(at + 1) else return false
  match chars[at] {
    '\'' => unicode.is_letter(before) and unicode.is_letter(after)
    '.' | ',' | ':' => unicode.is_digit(before) and unicode.is_digit(after)
    '/' => {
      is_last = not (chars.get(at + 2) is some(next) and is_word_char(next))
      at == 1 and is_last and unicode.is_letter(before) and unicode.is_letter(after)
    }
    else => false
  }
}

// `gap` is what stands between two words. A hyphen by itself only links them, as in "no-leak".
fn ends_clause(gap: [Char]) -> Bool {
  gap.any(c => is_clause_mark(c) or (is_hyphen(c) and gap.size > 1))
}

fn is_hyphen(c: Char) -> Bool { c is '-' | '\u{2010}' }

table is_clause_mark(c: Char) -> Bool {
  ',' or ';' or ':' or '.' or '!' or '?' or '|' => true
  '(' or ')' or '[' or ']' => true
  '•' or '。' or '、'      => true
  '\u{2012}'..='\u{2015}' or '\u{2e3a}' or '\u{2e3b}' => true  // dashes of each length
  '\n'..='\r' or '\u{85}' or '\u{2028}' or '\u{2029}' => true
  else                     => false
}

// Writes words out as text, so that a search for bytes can find phrases.
part proofs/spelling

import ./words { Word, are_plain }

// Words written out for the searcher, as in " dog loose | gate locked ". The spaces keep "est" from
// matching inside "west", and the bars keep "loose gate" from matching across two clauses.
// `word_starts` has the offset of the space that comes before each word.
pub data Spelling { text: Text, word_starts: List<Size> }

pub spec fn follows_break(all: [Word], at: Int) -> Bool {
  0 < at < all.size and all[at].clause != all[at - 1].clause
}

// The note has the phrase's words from `start` on, with a clause's end between two of them just
// where the phrase has one.
pub spec fn is_at(phrase: [Word], note: [Word], start: Int) -> Bool {
  0 <= start and start + phrase.size <= note.size and every i in 0..phrase.size {
    note[start + i].text == phrase[i].text
      and (i == 0 or follows_break(note, start + i) == follows_break(phrase, i))
  }
}

// Tries a single place, where the searcher would try them all.
pub fn matches_at(phrase: [Word], note: [Word], start: Size) -> Bool {
  claim result == is_at(phrase, note, start)

  if start + phrase.size > note.size { return false }
  for i, wanted in phrase {
    if note[start + i].text != wanted.text { return false }
    if i == 0 { continue }

    has_break = note[start + i].clause != note[start + i - 1].clause
    if has_break != (wanted.clause != phrase[i - 1].clause) { return false }
  }

  true
}

pub fn spell(all: [Word]) -> Spelling {
  claim spells(result, all)

  var text = " ", word_starts = List<Size>()
  text.reserve(all.sum(word => word.text.size + " | ".size))
  word_starts.reserve(all.size)
  for at, word in all {
    invariant word_starts.size == at and is_laid_out(all, text, word_starts)

    if at > 0 and word.clause != all[at - 1].clause { text.add("| ") }
    word_starts.push(text.size - 1)
    text.add(word.text)
    text.push(' ')
  }

  Spelling { text, word_starts }
}

pub spec fn spells(it: Spelling, all: [Word]) -> Bool {
  it.word_starts.size == all.size and is_laid_out(all, it.text, it.word_starts)
}

// The offset of the space that follows the first `count` words.
pub spec fn end_of(all: [Word], starts: [Size], count: Int) -> Int {
  if 0 < count <= min(all.size, starts.size) {
    starts[count - 1] + 1 + all[count - 1].text.size
  } else {
    0
  }
}

// `text` has as many of the words as there are `starts`, and nothing else.
spec fn is_laid_out(all: [Word], text: [u8], starts: [Size]) -> Bool {
  starts.size <= all.size
    and text.size == end_of(all, starts, starts.size) + 1
    and text[0] == ' '
    and every i in 0..starts.size { has_word(all, text, starts, i) }
}

spec fn has_word(all: [Word], text: [u8], starts: [Size], i: Int) -> Bool {
  before = end_of(all, starts, i)
  end = end_of(all, starts, i + 1)
  0 <= i < min(all.size, starts.size)
    and end < text.size
    and starts[i] == before + if follows_break(all, i) { 2 } else { 0 }
    and (not follows_break(all, i) or text[before + 1] == '|')
    and text[starts[i]] == ' '
    and appears_at(text, all[i].text, starts[i] + 1)
    and text[end] == ' '
}

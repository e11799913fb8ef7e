// The clearing rule: which of the phrases in a note are cleared by what follows, as in "leak
// fixed".
import ./negation { is_excepted }
import ./phrase { Phrase }
import ./ranking { Occurrence }
import ./spelling { is_at }
import ./words { Word }

pub spec fn is_cleared(words: [Word], found: Occurrence) -> Bool {
  any at in 0..words.size { clears_at(words, found, at) }
}

// The earliest remark that clears the phrase starts at `at`.
pub spec fn first_clears_at(words: [Word], found: Occurrence, at: Int) -> Bool {
  clears_at(words, found, at) and every earlier in 0..at { not clears_at(words, found, earlier) }
}

// The rule in the owner's words: one of the row's remarks starts at `at`, which is after the
// phrase. At most five words lie between, and each is one of the row's links.
pub spec fn clears_at(words: [Word], found: Occurrence, at: Int) -> Bool {
  0 < found.end <= at < words.size
    and at - found.end <= 5
    and (every between in found.end..at { found.phrase.links.has(words[between].text) })
    and any remark in found.phrase.remarks {
      is_at(remark, words, at)
        and is_about(words, found.phrase, words[found.end - 1].clause, at, at + remark.size)
    }
}

// The remark from `start` up to `end` is in the clause of the phrase's last word, or the next. It
// must end its clause if it's in the next, or if its last word is a negation. None of its words is
// inside an exception.
pub spec fn is_about(words: [Word], phrase: Phrase, clause: Int, start: Int, end: Int) -> Bool {
  0 <= start < end <= words.size
    and (words[start].clause == clause or words[start].clause == clause + 1)
    and (if words[start].clause == clause + 1 or phrase.negations.has(words[end - 1].text) {
      end == words.size or spelling.follows_break(words, end)
    })
    and every at in start..end { not is_excepted(words, at, phrase.exceptions) }
}

const max_links = 5

// Returns where the earliest remark that clears the phrase starts.
pub fn find_remark(words: [Word], found: Occurrence) -> Size? {
  require 0 < found.end <= words.size
  claim (result is not none) == is_cleared(words, found)
  claim if result is some(at) { first_clears_at(words, found, at) }

  if found.phrase.remarks.is_empty() { return none }

  clause = words[found.end - 1].clause
  for at in found.end..min(found.end + max_links + 1, words.size) {
    for remark in found.phrase.remarks {
      if spelling.matches_at(remark, words, at)
          and counts(words, found.phrase, clause, at, at + remark.size) {
        return at
      }
    }

    if not found.phrase.links.has(words[at].text) { break }
  }

  none
}

// Returns whether the remark from `start` up to `end` counts for a phrase that ends in `clause`.
fn counts(words: [Word], phrase: Phrase, clause: Size, start: Size, end: Size) -> Bool {
  require start < end <= words.size
  claim result == is_about(words, phrase, clause, start, end)

  clauses_on = words[start].clause - clause
  if clauses_on is not 0 | 1 { return false }

  last = words[end - 1]
  runs_on = end < words.size and words[end].clause == last.clause
  if runs_on and (clauses_on == 1 or phrase.negations.has(last.text)) { return false }

  for at in start..end {
    if negation.is_in_exception(words, at, phrase.exceptions) { return false }
  }

  true
}

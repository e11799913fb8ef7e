// Codes one note from its text. The claims here are the spec's rules in full, from the table's
// phrases to the code. The parts compare two tables: with one row changed, in another order, and
// with rows repeated.
part proofs/one_row, proofs/order, proofs/repeats

import ./clearing { clears_at }
import ./joining { are_joined, is_joined, lists }
import ./negation { is_negated }
import ./phrase { Phrase, keeps_exceptions, keeps_links, keeps_negations, keeps_remarks }
import ./ranking { Occurrence, beats }
import ./search { Finder, key_for, occurs }
import ./spelling
import ./verdict { Cancellation, Verdict, is_cancelled, is_explained }
import ./words { Word }

// The note has this phrase of the table, and no negation or remark cancels it.
pub spec fn stands(finder: Finder, note: [Word], it: Occurrence) -> Bool {
  occurs(finder.entries, note, it) and not is_cancelled(note, it)
}

// One of the row's own remarks starts at `at`, with nothing but that row's links since the phrase.
pub spec fn leads_to_remark(note: [Word], it: Occurrence, at: Int) -> Bool {
  it.end <= at < note.size
    and (every word in note[it.end..at] { it.phrase.links.has(word.text) })
    and any remark in it.phrase.remarks { spelling.is_at(remark, note, at) }
}

pub fn judge(finder: Finder, text: Str) -> Verdict {
  // The code is that of a phrase which stands, and which no other that stands can beat.
  claim if result.code() is some(code) {
    stands(finder, words.split(text), result.standing[0]) and code == result.standing[0].phrase.code
  }

  claim every other: Occurrence {
    if stands(finder, words.split(text), other) {
      result.code() is not none and not beats(other, result.standing[0])
    }
  }

  // Each place where the note has a phrase is reported once, in the right list, and nothing else
  // is.
  claim every it: Occurrence {
    result.standing.count_of(it) == Int(stands(finder, words.split(text), it))
  }

  claim every it: Occurrence {
    note_words = words.split(text)
    result.cancelled_places().count_of(it)
      == Int(occurs(finder.entries, note_words, it) and is_cancelled(note_words, it))
  }

  claim every it in result.cancelled { is_explained(words.split(text), it) }

  // A hazard isn't talked away by words that the analysts didn't choose, as in "leak not fixed".
  claim every it in result.cancelled {
    if it.reason is :cleared(at) { leads_to_remark(words.split(text), it.place, at) }
  }

  claim ranking.is_in_order(result.standing) and ranking.is_in_order(result.cancelled_places())

  note = words.split(text)
  found = finder.find_all(note)
  verdict.decide(note, found)
}

// The negation rule: which of the phrases in a note are cancelled.
import ./ranking { Occurrence }
import ./words { Word }

// The rule in the spec's words: one of the phrase's own negation words comes earlier in the same
// clause. A phrase that runs over several clauses belongs to the one that it starts in.
pub spec fn is_negated(words: [Word], found: Occurrence) -> Bool {
  found.start < words.size and any at in 0..found.start {
    words[at].clause == words[found.start].clause and found.phrase.negations.has(words[at].text)
  }
}

// A note's words, with where each first appears in each clause. Looking that up, rather than
// reading back from every phrase, keeps a long clause from taking quadratic time.
pub type Clauses { pub readonly words: List<Word>, first_at: Map<Word, Size> }
  claim every word, at in @first_at { at < @words.size and @words[at] == word }
  claim every at, word in @words { @first_at.get(word) is some(first) and first <= at }

// Room for this many words saves regrowing the map for all but a very long note.
const usual_words = 64

pub fn Clauses.new(take words: List<Word>) -> Clauses {
  claim result.words == old words

  var first_at = Map<Word, Size>()
  first_at.reserve(min(words.size, usual_words))
  for at, word in words {
    invariant every seen, first in first_at { first < at and words[first] == seen }

    // Every word so far is in the map, at its own position or an earlier one.
    invariant every i in 0..at { first_at.get(words[i]) is some(first) and first <= i }

    if not first_at.has(word) { first_at[word] = at }
  }

  Clauses { words, first_at }
}

pub fn Clauses.cancels(self, found: Occurrence) -> Bool {
  require found.start < @words.size
  claim result == is_negated(@words, found)

  clause = @words[found.start].clause
  found.phrase.negations.any(text => {
    @first_at.get(Word { text, clause }) is some(at) and at < found.start
  })
}

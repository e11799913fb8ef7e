// The negation rule: which of the phrases in a note are negated, as in "no leak".
import ./phrase { Wordings }
import ./ranking { Occurrence }
import ./spelling { is_at }
import ./words { Word }

// The rule in the owner's words: one of the phrase's own negation words comes earlier in the same
// clause, and is either the word just before it or outside all of its exceptions. A phrase that
// runs over several clauses belongs to the one that it starts in.
pub spec fn is_negated(words: [Word], found: Occurrence) -> Bool {
  found.start < words.size and any at in 0..found.start {
    words[at].clause == words[found.start].clause
      and found.phrase.negations.has(words[at].text)
      and (at == found.start - 1 or not is_excepted(words, at, found.phrase.exceptions))
  }
}

// The note has one of the exceptions at a place that includes the word at `at`.
pub spec fn is_excepted(words: [Word], at: Int, exceptions: Wordings) -> Bool {
  any exception in exceptions {
    any start in 0..=at {
      is_at(exception, words, start) and at < start + exception.size
    }
  }
}

// A note's words, and what's known of them. Looking that up, rather than reading back from every
// phrase, keeps a long clause from taking quadratic time.
pub type Clauses {
  pub readonly words: List<Word>,

  // Where each word first appears in each clause.
  first_at: Map<Word, Size>,

  // How far a clause's negation is known to appear only inside these exceptions. Rows that have the
  // same exceptions share an entry.
  excepted_until: Map<(Word, Wordings), Size> = Map(),
}
  claim every word, at in @first_at { at < @words.size and @words[at] == word }
  claim every at, word in @words { @first_at.get(word) is some(first) and first <= at }
  claim every key, end in @excepted_until {
    end <= @words.size and is_always_excepted(@words, key.0, key.1, end)
  }

spec fn is_always_excepted(words: [Word], negation: Word, exceptions: Wordings, end: Int) -> Bool {
  every at in 0..min(end, words.size) {
    if words[at] == negation { is_excepted(words, at, exceptions) }
  }
}

// Room for this many words saves regrowing the map for all but a very long note.
const usual_words = 64

pub fn Clauses.new(take words: List<Word>) -> Clauses {
  claim result.words == old words

  var first_at = Map<Word, Size>()
  first_at.reserve(min(words.size, usual_words))
  for at, word in words {
    invariant every seen, first in first_at { first < at and words[first] == seen }

    // Every word so far is in the map, at its own position or an earlier one.
    invariant every i in 0..at { first_at.get(words[i]) is some(first) and first <= i }

    if not first_at.has(word) { first_at[word] = at }
  }

  Clauses { words, first_at }
}

pub fn Clauses.negates(edit self, found: Occurrence) -> Bool {
  require found.start < @words.size
  claim @words == old @words
  claim result == is_negated(@words, found)

  clause = @words[found.start].clause
  for text in found.phrase.negations {
    negation = Word { text, clause }
    first = @first_at.get(negation) else continue
    if first >= found.start { continue }

    exceptions = found.phrase.exceptions
    if exceptions.is_empty() or @words[found.start - 1] == negation { return true }
    if @has_outside(negation, exceptions, first, found.start) { return true }
  }

  false
}

// Returns whether the negation, which first appears at `first`, is outside all the exceptions
// anywhere before `end`.
fn Clauses.has_outside(
  edit self,
  negation: Word,
  exceptions: Wordings,
  first: Size,
  end: Size,
) -> Bool {
  proved require @first_at.get(negation) == first, end <= @words.size
  claim @words == old @words
  claim result == not is_always_excepted(@words, negation, exceptions, end)

  edit at = @excepted_until.get_or_insert((negation, exceptions), first)
  while at < end {
    if @words[at] == negation and not is_in_exception(@words, at, exceptions) { return true }
    at += 1
  }

  false
}

pub fn is_in_exception(words: [Word], at: Size, exceptions: Wordings) -> Bool {
  claim result == is_excepted(words, at, exceptions)

  for exception in exceptions {
    for start in max(at + 1 - exception.size, 0)..=at {
      if spelling.matches_at(exception, words, start) { return true }
    }
  }

  false
}

// The rank rule: which of the phrases in a note decides its code.
import ./phrase { Phrase }

// A place where a note has a phrase. It covers the note's words from `start` up to `end`.
pub data Occurrence { phrase: Phrase, start: Size, end: Size }

// The rule in the spec's words: a higher rank wins, and between equal ranks, an earlier start.
pub spec fn beats(a: Occurrence, b: Occurrence) -> Bool {
  a.phrase.rank > b.phrase.rank or (a.phrase.rank == b.phrase.rank and a.start < b.start)
}

// Nothing in the list comes after one that it beats. Where the spec leaves a tie, the longer phrase
// comes first.
pub spec fn is_in_order(all: [Occurrence]) -> Bool {
  every later in 0..all.size {
    every earlier in 0..later {
      not beats(all[later], all[earlier])
        and (beats(all[earlier], all[later]) or all[later].end <= all[earlier].end)
    }
  }
}

// Puts the occurrence that decides first, and the others after it in order of precedence.
pub fn ranked(take occurrences: List<Occurrence>) -> List<Occurrence> {
  claim is_permutation(result, old occurrences)
  claim is_in_order(result)

  // Every tie is settled in one way, so the order given can't change which code comes first.
  claim every later in 0..result.size {
    every earlier in 0..later { not precedes(result[later], result[earlier]) }
  }

  claim every other in result { not beats(other, result[0]) }

  // Where the spec leaves a tie, the longer phrase wins.
  claim every other in result {
    if not beats(result[0], other) { other.end <= result[0].end }
  }

  occurrences.sort_with((a, b) => precedes(a, b))
  occurrences
}

pub fn precedes(a: Occurrence, b: Occurrence) -> Bool {
  if a.phrase.rank != b.phrase.rank { return a.phrase.rank > b.phrase.rank }
  if a.start != b.start { return a.start < b.start }
  if a.end != b.end { return a.end > b.end }

  // No two phrases of a table cover the same words. Comparing codes means that the result doesn't
  // rely on that to be independent of the order it was given.
  a.phrase.code < b.phrase.code
}

// The rank rule: which of the phrases in a note decides its code.

// A row of the analysts' table. Its negations are spelled as `words.split` spells words.
pub data Phrase { text: Text, code: Text, rank: Int, negations: List<Text> = [] }

// A place where a note has a phrase. It covers the note's words from `start` up to `end`.
pub data Occurrence { phrase: Phrase, start: Size, end: Size }

// The rule in the spec's words: a higher rank wins, and between equal ranks, an earlier start.
pub spec fn beats(a: Occurrence, b: Occurrence) -> Bool {
  a.phrase.rank > b.phrase.rank or (a.phrase.rank == b.phrase.rank and a.start < b.start)
}

// Puts the occurrence that decides first, and the others after it in order of precedence.
pub fn ranked(take occurrences: List<Occurrence>) -> List<Occurrence> {
  claim is_permutation(result, old occurrences)
  claim every other in result { not beats(other, result[0]) }

  // Where the spec leaves a tie, the longer phrase wins.
  claim every other in result {
    if not beats(result[0], other) { other.end <= result[0].end }
  }

  occurrences.sort_with((a, b) => precedes(a, b))
  occurrences
}

pub fn precedes(a: Occurrence, b: Occurrence) -> Bool {
  if a.phrase.rank != b.phrase.rank { return a.phrase.rank > b.phrase.rank }
  if a.start != b.start { return a.start < b.start }
  if a.end != b.end { return a.end > b.end }

  // No two phrases of a table cover the same words. Comparing codes means that the result doesn't
  // rely on that to be independent of the order it was given.
  a.phrase.code < b.phrase.code
}

pub proof fn order_is_ignored(a: List<Occurrence>, b: List<Occurrence>) {
  require is_permutation(a, b), not a.is_empty()
  claim ranked(a)[0].phrase.code == ranked(b)[0].phrase.code
}

import ./ranking { Phrase }

// Returns whether a phrase that "no" and "not" negate is cancelled if it starts at this word.
fn is_cancelled(note: Str, start: Size) -> Bool {
  phrase = Phrase { text: "leak", code: "LEAK", rank: 1, negations: ["no", "not"] }
  Clauses(words.split(note)).cancels(Occurrence { phrase, start, end: start + 1 })
}

test "a negation cancels from anywhere earlier in the clause" {
  expect is_cancelled("no leak", 1)
  expect is_cancelled("did NOT see any sign of a leak", 7)
  expect is_cancelled("no dog, no leak no", 3)
}

test "a negation in another clause, or after the phrase, doesn't cancel" {
  expect not is_cancelled("no dog, leak", 2)
  expect not is_cancelled("no dog but leak", 3)
  expect not is_cancelled("leak not fixed", 0)
}

test "only the phrase's own negation words cancel, and only as whole words" {
  expect not is_cancelled("never leak", 1)
  expect not is_cancelled("north side leak", 2)
}

test "a phrase that begins with a negation word doesn't cancel itself" {
  expect not is_cancelled("no access", 0)
}

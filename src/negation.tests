import ./phrase { Phrase }

// Returns whether a phrase with the negations "no" and "not" is negated if it starts at this word.
fn is_negated_at(note: Str, start: Size, exceptions: [Text] = []) -> Bool {
  var clauses = Clauses(words.split(note))
  clauses.negates(leak_at(start, exceptions))
}

fn leak_at(start: Size, exceptions: [Text]) -> Occurrence {
  phrase = Phrase {
    text: "leak",
    code: "LEAK",
    rank: 1,
    negations: Frozen.of(["no", "not"]),
    exceptions: Frozen.of(exceptions.map(exception => words.split(exception))),
  }

  Occurrence { phrase, start, end: start + 1 }
}

test "a negation cancels from anywhere earlier in the clause" {
  expect is_negated_at("no leak", 1)
  expect is_negated_at("did NOT see any sign of a leak", 7)
  expect is_negated_at("no dog, no leak no", 3)
}

test "a negation in another clause, or after the phrase, doesn't cancel" {
  expect not is_negated_at("no dog, leak", 2)
  expect not is_negated_at("no dog but leak", 3)
  expect not is_negated_at("leak not fixed", 0)
}

test "only the phrase's own negation words cancel, and only as whole words" {
  expect not is_negated_at("never leak", 1)
  expect not is_negated_at("north side leak", 2)
}

test "a phrase that begins with a negation word doesn't cancel itself" {
  expect not is_negated_at("no access", 0)
}

test "an exception is found as whole words, and not across a clause's end" {
  expect not is_negated_at("Meter-No 12 leak", 3, ["meter no"])
  expect is_negated_at("ammeter no 12 leak", 3, ["meter no"])
  expect is_negated_at("meter (no 12 leak", 3, ["meter no"])
}

test "an exception may reach past the phrase, but not past the note's end" {
  expect not is_negated_at("not a leak test", 2, ["not a leak test"])
  expect is_negated_at("not a leak", 2, ["not a leak test"])
}

test "exceptions that overlap each cover their own words" {
  expect not is_negated_at("no key not home leak", 4, ["no key", "key not home"])
  expect is_negated_at("no key not home leak", 4, [each("no key", "key not home")])
}

test "what's remembered of one row or place doesn't change the answer for another" {
  var clauses = Clauses(words.split("no key leak no access leak, no key leak"))
  for _ in 0..2 {
    expect clauses.negates(leak_at(5, ["no key"]))
    expect not clauses.negates(leak_at(2, ["no key"]))
    expect not clauses.negates(leak_at(5, ["no key", "no access"]))
    expect clauses.negates(leak_at(2, ["no access"]))
    expect not clauses.negates(leak_at(8, ["no key"]))
    expect clauses.negates(leak_at(8, ["no access"]))
  }
}

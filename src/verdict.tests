import ./phrase { Phrase }

fn word_at(start: Size, code: Str, rank: Int) -> Occurrence {
  Occurrence {
    phrase: Phrase { text: code, code, rank, negations: Frozen.of(["no"]) },
    start,
    end: start + 1,
  }
}

fn negated(place: Occurrence) -> Cancellation { Cancellation { place, reason: :negated } }

test "a note with no phrases has no code" {
  expect decide(words.split(each("", "all fine")), []).code() is none
}

test "a note whose only phrase is cancelled has no code" {
  leak = word_at(1, "LEAK", 9)
  verdict = decide(words.split("no leak"), [leak])
  expect verdict == Verdict { standing: [], cancelled: [negated(leak)] }
  expect verdict.code() is none
}

test "a cancelled phrase leaves the code to a lower rank" {
  (leak, fogged, dog) = (word_at(1, "LEAK", 9), word_at(2, "FOG", 1), word_at(3, "DOG", 5))
  verdict = decide(words.split("no leak, fogged, dog"), [leak, fogged, dog])
  expect verdict == Verdict { standing: [dog, fogged], cancelled: [negated(leak)] }
  expect verdict.code() == "DOG"
}

test "a phrase that's cancelled in one place still counts in another" {
  (first, second) = (word_at(1, "LEAK", 9), word_at(4, "LEAK", 9))
  expect decide(words.split("no leak at meter; leak at valve"), [first, second])
    == Verdict { standing: [second], cancelled: [negated(first)] }
}

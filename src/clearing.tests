// Returns the word, counted from 1, at which the phrase that begins the note is cleared.
fn cleared_at(
  note: Str,
  remarks: [Text] = ["fixed", "not found", "no"],
  links: [Text] = ["was", "at", "valve"],
  exceptions: [Text] = [],
  length: Size = 1,
) -> Int? {
  phrase = Phrase {
    text: "leak",
    code: "LEAK",
    rank: 1,
    negations: Frozen.of(["no", "not"]),
    exceptions: Frozen.of(exceptions.map(text => words.split(text))),
    remarks: Frozen.of(remarks.map(text => words.split(text))),
    links: Frozen.of(copy links),
  }

  find_remark(words.split(note), Occurrence { phrase, start: 0, end: length }).map(at => at + 1)
}

test "up to five links, and no other word, may come before the remark" {
  count = each(0..=5)
  expect cleared_at("leak {"was ".repeat(count)}fixed today") == count + 2
  expect cleared_at("leak {"was ".repeat(6)}fixed") is none
  expect cleared_at("leak {each("not", "was not", "not at valve", "nearly")} fixed") is none
}

test "links alone, or part of a remark, clear nothing" {
  expect cleared_at(each("leak", "leak was", "leak not", "leak not, found", "leak unfixed")) is none
  expect cleared_at("leak was fixed", remarks: []) is none
}

test "the remark starts after the phrase's last word, and is measured from that word's clause" {
  expect cleared_at("leak fixed", length: 2) is none
  expect cleared_at("leak but small, fixed", length: 3) == 4
  expect cleared_at("leak but small fixed today", length: 3) == 4
}

test "one clause end may come between, anywhere among the links" {
  expect cleared_at(
    each("leak, at valve fixed", "leak at (valve fixed)", "leak at valve?! - fixed")
  ) == 4
  expect cleared_at(each("leak, at valve, fixed", "leak, at, valve fixed")) is none
}

test "but ends a clause, and must be a link or begin the remark" {
  expect cleared_at("leak but fixed") is none
  expect cleared_at(each("leak but fixed", "leak, but fixed"), links: ["but"]) == 3
  expect cleared_at(each("leak but, fixed", "leak but fixed gate"), links: ["but"]) is none
  expect cleared_at("leak but fixed", remarks: ["but fixed"]) == 2
}

test "a remark in the next clause, or one that ends with a negation, must end its clause" {
  note = each("leak - fixed", "leak: not found", "leak no")
  expect cleared_at(note + each("", ", read ok", " but wet")) == 2
  expect cleared_at("{note} dog") is none
}

test "a negation that isn't the remark's last word needn't end the clause" {
  expect cleared_at("leak not found today") == 2
}

test "an exception stops a remark if it covers any of its words, and not otherwise" {
  note = "leak was not found yet"
  expect cleared_at(note, exceptions: [each("found yet", "was not", "found", note)]) is none
  expect cleared_at(note, exceptions: [each("leak was", "yet", "found out")]) == 3
}

test "the earliest remark that clears is found, whichever others fail" {
  expect cleared_at("leak was fixed", remarks: ["fixed", "was fixed"]) == 2
  expect cleared_at("leak, was fixed", remarks: ["was", "fixed"]) == 3
  expect cleared_at("leak, fixed today", remarks: ["fixed", "fixed today"]) == 2
  expect cleared_at("leak fixed today", remarks: ["fixed today", "fixed"], exceptions: ["today"])
    == 2
}

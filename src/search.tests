// Lists each phrase that's found with the words that it covers, in alphabetical order.
fn found_in(note: Str, texts: [Text]) -> Text {
  finder = Finder(texts.map(text => Phrase { text, code: "A", rank: 1 }))
  found = finder.find_all(words.split(note))
  found.map(it => "{it.phrase.text} {it.start}..{it.end}").sorted().join(", ")
}

test "phrases that overlap, nest or share a start are all found" {
  expect found_in("side gate locked out", ["gate", "side gate", "gate locked", "locked out"])
    == "gate 1..2, gate locked 1..3, locked out 2..4, side gate 0..2"
}

test "a phrase is found each time, even where it overlaps itself" {
  expect found_in("dog dog dog", ["dog dog"]) == "dog dog 0..2, dog dog 1..3"
}

test "only whole words match" {
  expect found_in("west estate, estimated", ["est"]) == ""
  expect found_in("dial fogged, est.", ["est"]) == "est 2..3"
}

test "case, spacing and hyphens make no difference" {
  expect found_in("Café GATE-locked", ["gate   Locked"]) == "gate   Locked 1..3"
}

test "a phrase runs over a clause's end only if it has one there itself" {
  expect found_in("shut gate, locked shed", ["gate locked"]) == ""
  expect found_in("gate locked but readable", ["locked but readable"]) == "locked but readable 1..4"
  expect found_in("est read; est. read", ["est. read"]) == "est. read 2..4"
}

test "an empty note or table finds nothing" {
  expect found_in("", ["dog"]) == ""
  expect found_in("dog", []) == ""
}

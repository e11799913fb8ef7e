fn places(all: [Text], text: Str) -> Text {
  Needles(all).find_all(text).map(it => "{all[it.index]} at {it.start}").join(", ")
}

test "needles that overlap, nest or share a start are all found, in order" {
  expect places(["a", "bc", "abc", "b", "ab", "cd"], "abcd")
    == "abc at 0, ab at 0, a at 0, bc at 1, b at 1, cd at 2"
}

test "a needle is found where it overlaps itself, up to the end of the text" {
  expect places(["aa", "a"], "aaa") == "aa at 0, a at 0, aa at 1, a at 1, a at 2"
}

test "a needle that the text only begins doesn't hide those inside it" {
  expect places(["abcx", "bc"], "abcd") == "bc at 1"
}

import ./words

test "spaces are dropped only at the ends, and invisible characters anywhere" {
  expect as_seen("\u{200b} \u{a0}SK\u{ad}IP\u{feff} 1\u{3000}\u{200e}\n") == "SKIP 1"
  expect as_seen(each("", " ", "\u{200b}", "\u{ad} \u{2060}")) == ""
}

test "the invisible characters are just those that a note ignores" {
  var misjudged = List<Int>()
  for code in 0..0x11_0000 {
    c = Char.of(u32(code)) else continue
    if (as_seen("a{c}b") == "ab") != words.normalize("{c}").is_empty() { misjudged.push(code) }
  }

  expect misjudged == []
}

fn read_rows(rows: Str) -> List<Phrase> { read("phrase,code,rank,negations\n{rows}") }

test "rows are read, and their negations are spelled as a note's words are" {
  expect read_rows(" Gas  leak , S01 , 90 ,No  ISN’T w/o\n,,,\nest,E09,-1,\n") == [
    Phrase { text: "Gas leak", code: "S01", rank: 90, negations: ["no", "isn't", "w/o"] },
    Phrase { text: "est", code: "E09", rank: -1, negations: [] },
  ]
}

test "a phrase needs a word and a code" {
  expect read_rows("{each("", " ", "??")},S01,1,") fails Mistake {
    line: 2,
    message: "the phrase has no words",
  }

  expect read_rows("dog, ,1,") fails Mistake { line: 2, message: "the code is empty" }
}

test "a rank is a whole number" {
  rank = each("", "high", "1.5", "9223372036854775808")
  expect read_rows("dog,S01,{rank},") fails Mistake { line: 2, .. }
}

test "negations are single words with spaces between them" {
  negations = each("no|not", "no, not", "no/not", "no-one", "-")
  expect read_rows("dog,S01,1,\"{negations}\"") fails Mistake { line: 2, .. }
}

test "a phrase can't be listed twice, however it's typed" {
  expect read_rows("gate locked,S01,1,\ndog,S02,1,\nGate-Locked.,S03,2,") fails Mistake {
    line: 4,
    message: "the phrase \"Gate-Locked.\" is already on line 2",
  }
}

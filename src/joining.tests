import ./helpers { all_optional, read_rows }

// ## What a joined row has

test "rows that repeat a phrase are read as one row, which lists nothing twice" {
  repeated = """
    leak,HAZ,90,no,no key,fixed,was
    dog,DOG,40,,,,
    leak, HAZ ,090,not NO,No-Key; no access,repaired; FIXED,is was
    leak,HAZ,+90,,,,
    dog,DOG,40,friendly,,,
    """

  joined = """
    leak,HAZ,90,no not,no key; no access,fixed; repaired,was is
    dog,DOG,40,friendly,,,
    """

  expect read_rows(repeated, more: all_optional) == read_rows(joined, more: all_optional)
}

test "a repeated phrase has the spelling that sorts first, whichever row has it" {
  (least, other) =
    each(("Leak", "leak"), ("gate locked", "gate-locked"), ("dog", "dog."), ("dog", "ｄｏｇ"))
  spellings: List<Text> = each([least, other], [other, least], [other, least, other])
  expect read_rows(spellings.map(text => "{text},A,1,\n").join(""))
    == [Phrase { text: least, code: "A", rank: 1 }]
}

test "a phrase with a clause end inside it doesn't repeat one without" {
  expect read_rows("gate locked,A,1,\n\"gate, locked\",A,1,").size == 2
}

// ## Repeats that are refused

test "a phrase can't be listed again with another code or rank, however it's typed" {
  code_and_rank = each("S03,1", "S01,2", "S03,2")
  expect read_rows("gate locked,S01,1,\ndog,S02,1,\nGate-Locked.,{code_and_rank},") fails Mistake {
    line: 4,
    message: "the phrase \"Gate-Locked.\" is already on line 2",
  }
}

test "a repeat with another code or rank names its own line, and the first" {
  code_and_rank = each("haz,100", "HAZ,99", "H AZ,100", "HAZ,-100")
  rows = "dog,DOG,40,no\nleak,HAZ,100,no\nLEAK,HAZ,100,not\nLeak,{code_and_rank},no\n??,,,"
  expect read_rows(rows) fails Mistake {
    line: 5,
    message: "the phrase \"Leak\" is already on line 3",
  }
}

test "a link can't be a negation in another row of its phrase, whichever comes first" {
  negating = "leak,HAZ,100,no Never,,,"
  linking = "leak,HAZ,100,,,{each("fixed", "")},was NEVER"
  plain = "leak,HAZ,100,not,,,is"
  rows: List<Text> = each(
    [negating, plain, linking],
    [linking, plain, negating],
    [plain, negating, linking],
    [plain, linking, negating],
  )
  expect read_rows(rows.join("\n"), more: all_optional) fails Mistake {
    line: 4,
    message: "\"never\" is both a link and a negation of \"leak\", first listed on line 2",
  }
}

fn mistake_in(rows: Str) -> Mistake {
  _ = read_rows(rows, more: all_optional) catch e { return e }
  panic("the rows have a mistake")
}

test "a repeated row's cells are checked like any other's" {
  row = each(
    "leak>,HAZ,100,,,,",
    "leak,,100,,,,",
    "leak,HAZ,,,,,",
    "leak,HAZ,100,no|not,,,",
    "leak,HAZ,100,,??,,",
    "leak,HAZ,100,no,,psi ≥ 5,",
    "leak,HAZ,100,,,,was;is",
    "leak,HAZ,100,never,,,never",
  )
  expect mistake_in("leak,HAZ,100,no,,fixed,\n{row}") == mistake_in("dog,DOG,1,,,,\n{row}")
}

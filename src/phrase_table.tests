fn read_rows(rows: Str) -> List<Phrase> { read("phrase,code,rank,negations\n{rows}") }

test "rows are read, and their negations are spelled as a note's words are" {
  expect read_rows(" Gas  leak , S01 , 90 ,No  ISN’T w/o\n,,,\nest,E09,-1,\n") == [
    Phrase {
      text: "Gas leak",
      code: "S01",
      rank: 90,
      negations: Frozen.of(["no", "isn't", "w/o"]),
    },
    Phrase { text: "est", code: "E09", rank: -1 },
  ]
}

test "a phrase needs a word and a code" {
  expect read_rows("{each("", " ", "??")},S01,1,") fails Mistake {
    line: 2,
    message: "the phrase has no words",
  }

  expect read_rows("dog, ,1,") fails Mistake { line: 2, message: "the code is empty" }
}

test "a rank is a whole number" {
  rank = each("", "high", "1.5", "9223372036854775808")
  expect read_rows("dog,S01,{rank},") fails Mistake { line: 2, .. }
}

test "negations are single words with spaces between them" {
  negations = each("no|not", "no, not", "no/not", "no-one", "-")
  expect read_rows("dog,S01,1,\"{negations}\"") fails Mistake { line: 2, .. }
}

test "a phrase can't be listed again with another code or rank, however it's typed" {
  code_and_rank = each("S03,1", "S01,2", "S03,2")
  expect read_rows("gate locked,S01,1,\ndog,S02,1,\nGate-Locked.,{code_and_rank},") fails Mistake {
    line: 4,
    message: "the phrase \"Gate-Locked.\" is already on line 2",
  }
}

fn exceptions_in(cell: Str) -> List<Text> {
  phrases = read("phrase,code,rank,negations,exceptions\nleak,S01,1,no,\"{cell}\"\n")
  phrases[0].exceptions.map(exception => exception.map(word => word.text).join(" "))
}

test "semicolons divide exceptions, and blank pieces are skipped" {
  expect exceptions_in("; No  ACCESS ;; \u{a0};\nno-one home\r\n;") == ["no access", "no one home"]
  expect exceptions_in(each("", " ", ";")).is_empty()
}

test "an exception needn't have a negation, and may be repeated" {
  expect exceptions_in("west side; west side") == ["west side", "west side"]
}

test "an exception needs a word" {
  expect exceptions_in("no key; ??") fails Mistake {
    line: 2,
    message: "the exception \"??\" has no words",
  }
}

test "an exception can't have a clause end inside it" {
  gap = each(", ", ". ", "\n", "\r\n", "\u{2028}", " - ", " but ", "；")
  expect exceptions_in("no answer; no access{gap}no key") fails Mistake { line: 2, .. }
}

test "a clause end at an exception's edge isn't inside it, and nor is a number's point" {
  expect exceptions_in("(no key).; but no access; no 1.5") == ["no key", "but no access", "no 1.5"]
}

test "a row that has only exceptions isn't blank" {
  expect read("phrase,code,rank,negations,exceptions\n,,,,\n,,,,no key\n") fails Mistake {
    line: 3,
    message: "the phrase has no words",
  }
}

test "a table can't have two columns of exceptions" {
  expect read("exceptions,phrase,code,rank,negations,Exceptions\n") fails Mistake { line: 1, .. }
}

// The last eight are the first three as other keyboards type them: wide, small, raised and lowered.
const comparisons = "<>=≤≥≠＜＞＝﹤﹥﹦⁼₌"

test "a comparison is refused wherever a phrase or an exception has it" {
  sign = comparisons.char_list()[each(0..comparisons.char_count())]
  typed = each("{sign}", "{sign}10", "psi{sign}10", "psi {sign} 10", "psi 10{sign}")
  (kind, row) = each(
    ("phrase", "{typed},LOW,1,,"),
    ("exception", "leak,HAZ,1,no,{typed}"),
    ("exception", "leak,HAZ,1,no,no key; {typed}; no access"),
  )
  expect read("phrase,code,rank,negations,exceptions\ndog,DOG,1,,\n{row}\n") fails Mistake {
    line: 3,
    message: "the {kind} \"{typed}\" has the sign {sign}, but signs aren't matched",
  }
}

test "of all symbols and punctuation marks, just comparisons and semicolons get a phrase refused" {
  ranges = unicode.property_ranges(each("Symbol", "Punctuation"))
    else panic("Unicode has these properties")
  var misjudged = ""
  for range in ranges.chunks(2) {
    for code in range[0]..=range[1] {
      sign = Char(code)
      var is_refused = false
      _ = read_row(2, ["psi {sign}10", "LOW", "1", "", "", "", ""]) catch _ { is_refused = true }
      if is_refused != "{comparisons};；".char_list().has(sign) { misjudged.push_char(sign) }
    }
  }

  expect misjudged == ""
}

test "a code, or a column that's ignored, may have a sign" {
  expect read("phrase,code,rank,negations,why\nlow,P<10,1,,psi<10\n")[0].code == "P<10"
}

fn clearing_in(remarks: Str, links: Str) -> Phrase {
  row = "\"{links}\",leak,S01,1,no Never,\"{remarks}\""
  read("Links,phrase,code,rank,negations,cleared_by\n{row}\n")[0]
}

test "remarks are read as exceptions are, and links as negations are" {
  clearing = clearing_in("; FIXED;; not-found\n; (but ok).; fixed", " Was ISN’T\nbut was")
  expect clearing.remarks.map(remark => remark.map(word => word.text).join(" "))
    == ["fixed", "not found", "but ok", "fixed"]
  expect clearing.links.value == ["was", "isn't", "but", "was"]
}

test "a remark needs a word, and can't have a clause end or a sign inside it" {
  (typed, problem) = each(
    ("??", "has no words"),
    ("fixed, repaired", "has a clause end inside it (put ; between remarks)"),
    ("fixed\nrepaired", "has a clause end inside it (put ; between remarks)"),
    ("old but fixed", "has a clause end inside it (put ; between remarks)"),
    ("psi ≥ 5", "has the sign ≥, but signs aren't matched"),
  )
  expect clearing_in("none; {typed}", "") fails Mistake {
    line: 2,
    message: "the remark \"{typed}\" {problem}",
  }
}

test "links are single words, even in a row that has no remarks" {
  typed = each("was;is", "was,", "has-been", "-", "=")
  expect clearing_in(each("fixed", ""), "at {typed}") fails Mistake {
    line: 2,
    message: "the link \"{typed}\" isn't one word (put only spaces between links)",
  }
}

test "a link can't be one of its own row's negations, however it's typed" {
  typed = each("never", "NEVER", "ｎｅｖｅｒ")
  expect clearing_in(each("fixed", ""), "was {typed}") fails Mistake {
    line: 2,
    message: "the link \"{typed}\" is also the row's negation \"never\"",
  }

  expect read("phrase,code,rank,negations,links\ndog,D,1,never,\nleak,L,1,no,never\n").size == 2
}

test "a row that has only remarks or links isn't blank" {
  cells = each("fixed,", ",was", "fixed,was")
  expect read("phrase,code,rank,negations,cleared_by,links\n,,,,,\n,,,,{cells}\n") fails Mistake {
    line: 3,
    message: "the phrase has no words",
  }
}

test "a table may have a column of remarks or of links alone, but not two of either" {
  column = each("cleared_by", "links")
  expect read("phrase,code,rank,negations,{column}\nleak,S01,1,no,was\n").size == 1
  expect read("{column},phrase,code,rank,negations,{column}\n") fails Mistake { line: 1, .. }
}

fn read_full_rows(rows: [Text]) -> List<Phrase> {
  read("phrase,code,rank,negations,exceptions,cleared_by,links\n{rows.join("\n")}\n")
}

test "rows that repeat a phrase are read as one row, which lists nothing twice" {
  expect read_full_rows([
    "leak,HAZ,90,no,no key,fixed,was",
    "dog,DOG,40,,,,",
    "leak, HAZ ,090,not NO,No-Key; no access,repaired; FIXED,is was",
    "leak,HAZ,+90,,,,",
    "dog,DOG,40,friendly,,,",
  ])
    == read_full_rows([
      "leak,HAZ,90,no not,no key; no access,fixed; repaired,was is",
      "dog,DOG,40,friendly,,,",
    ])
}

test "a repeat with another code or rank names its own line, and the first" {
  code_and_rank = each("haz,100", "HAZ,99", "H AZ,100", "HAZ,-100")
  rows = "dog,DOG,40,no\nleak,HAZ,100,no\nLEAK,HAZ,100,not\nLeak,{code_and_rank},no\n??,,,"
  expect read_rows(rows) fails Mistake {
    line: 5,
    message: "the phrase \"Leak\" is already on line 3",
  }
}

test "a repeated row's cells are checked like any other's" {
  row = each(
    "leak>,HAZ,100,,,,",
    "leak,,100,,,,",
    "leak,HAZ,,,,,",
    "leak,HAZ,100,no|not,,,",
    "leak,HAZ,100,,??,,",
    "leak,HAZ,100,no,,psi ≥ 5,",
    "leak,HAZ,100,,,,was;is",
    "leak,HAZ,100,never,,,never",
  )
  expect mistake_in(["leak,HAZ,100,no,,fixed,", row]) == mistake_in(["dog,DOG,1,,,,", row])
}

fn mistake_in(rows: [Text]) -> Mistake {
  _ = read_full_rows(rows) catch e { return e }
  panic("the rows have a mistake")
}

test "a link can't be a negation in another row of its phrase, whichever comes first" {
  negating = "leak,HAZ,100,no Never,,,"
  linking = "leak,HAZ,100,,,{each("fixed", "")},was NEVER"
  plain = "leak,HAZ,100,not,,,is"
  expect read_full_rows(
    each(
      [negating, plain, linking],
      [linking, plain, negating],
      [plain, negating, linking],
      [plain, linking, negating],
    )
  ) fails Mistake {
    line: 4,
    message: "\"never\" is both a link and a negation of \"leak\", first listed on line 2",
  }
}

test "a repeated phrase has the spelling that sorts first, whichever row has it" {
  (least, other) =
    each(("Leak", "leak"), ("gate locked", "gate-locked"), ("dog", "dog."), ("dog", "ｄｏｇ"))
  spellings: List<Text> = each([least, other], [other, least], [other, least, other])
  expect read_full_rows(spellings.map(text => "{text},A,1,,,,"))
    == [Phrase { text: least, code: "A", rank: 1 }]
}

test "a phrase with a clause end inside it doesn't repeat one without" {
  expect read_rows("gate locked,A,1,\n\"gate, locked\",A,1,").size == 2
}

// What may be typed before, between or after the letters of a heading.
table Filler | text: Str {
  space      | " "
  no_break   | "\u{a0}"
  line_break | "\n"
  hyphen     | "-"
  typeset    | "\u{2010}"
  unbroken   | "\u{2011}"
  wide       | "－"
  underscore | "_"
  invisible  | "\u{200b}"
}

test "however an optional heading is spaced or ended, its column is read or the table refused" (
  fillers: List<(u8, Filler)>,
  capitals: List<u8>,
) {
  (column, stem) = each(
    ("exceptions", "exception"),
    ("exceptions", "exceptions"),
    ("cleared_by", "clearedby"),
    ("cleared_by", "cleared_by"),
    ("links", "link"),
    ("links", "links"),
  )
  var letters = "{stem}{each("", "s")}".char_list().map(c => "{c}")
  for at in capitals {
    letters[at % letters.size] = letters[at % letters.size].upper_ascii()
  }

  for (at, filler) in fillers { letters.insert(at % (letters.size + 1), filler.text) }

  typed = letters.join("")
  rows = read("phrase,code,rank,negations,\"{typed}\"\nleak,HAZ,1,no,was\n") catch e {
    expect e == Mistake { line: 1, message: "the heading \"{typed}\" should be \"{column}\"" }
    return
  }

  expect rows == read("phrase,code,rank,negations,{column}\nleak,HAZ,1,no,was\n")
}

test "a heading that differs in any other way is ignored" {
  heading =
    each("", "s", "-", "linksss", "slinks", "lnks", "link(s)", "links 2", "cleared", "codes")
  expect read("phrase,code,rank,negations,{heading}\nleak,HAZ,1,no,was\n")
    == read_rows("leak,HAZ,1,no")
}

test "only a row whose cells are all blank may have another width than the header" {
  expect read_rows(each(",", ",,,,,,", "\u{ad}", " ,\u{200e}")).is_empty()
  expect read_rows(each("leak,HAZ,1", ",,,,x", "x")) fails Mistake { line: 2, .. }
}

test "a table that has only blank rows has no header" {
  expect read(",,,\n , \n") fails Mistake { message: "the header has no column \"phrase\"", .. }
}

import ./helpers { all_optional, read_rows }

// Reads one row, whose negations are "no" and "never".
fn leak_with(exceptions: Str = "", remarks: Str = "", links: Str = "") -> Phrase {
  row = "leak,S01,1,no Never,\"{exceptions}\",\"{remarks}\",\"{links}\""
  read_rows(row, more: all_optional)[0]
}

fn spelled(wordings: Wordings) -> List<Text> {
  wordings.map(wording => wording.map(word => word.text).join(" "))
}

// ## Headings

test "an optional column may come alone, and in any place, but not twice" {
  (column, capitalized) =
    each(("exceptions", "Exceptions"), ("cleared_by", "Cleared_By"), ("links", "Links"))
  rows = read_rows("leak,S01,1,no,was\n", more: column)
  expect rows.size == 1
  expect read("{capitalized},phrase,code,rank,negations\nwas,leak,S01,1,no\n") == rows
  expect read("{column},phrase,code,rank,negations,{each(column, capitalized)}\n") fails Mistake {
    line: 1,
    ..,
  }
}

// What may be typed before, between or after the letters of a heading.
table Filler | text: Str {
  space      | " "
  no_break   | "\u{a0}"
  line_break | "\n"
  hyphen     | "-"
  typeset    | "\u{2010}"
  unbroken   | "\u{2011}"
  wide       | "－"
  underscore | "_"
  invisible  | "\u{200b}"
}

test "however an optional heading is spaced or ended, its column is read or the table refused" (
  fillers: List<(u8, Filler)>,
  capitals: List<u8>,
) {
  (column, stem) = each(
    ("exceptions", "exception"),
    ("exceptions", "exceptions"),
    ("cleared_by", "clearedby"),
    ("cleared_by", "cleared_by"),
    ("links", "link"),
    ("links", "links"),
  )
  var letters = "{stem}{each("", "s")}".char_list().map(c => "{c}")
  for at in capitals {
    letters[at % letters.size] = letters[at % letters.size].upper_ascii()
  }

  for (at, filler) in fillers { letters.insert(at % (letters.size + 1), filler.text) }

  typed = letters.join("")
  rows = read_rows("leak,HAZ,1,no,was\n", more: "\"{typed}\"") catch e {
    expect e == Mistake { line: 1, message: "the heading \"{typed}\" should be \"{column}\"" }
    return
  }

  expect rows == read_rows("leak,HAZ,1,no,was\n", more: column)
}

test "a heading that differs in any other way is ignored" {
  heading =
    each("", "s", "-", "linksss", "slinks", "lnks", "link(s)", "links 2", "cleared", "codes")
  expect read_rows("leak,HAZ,1,no,was\n", more: heading) == read_rows("leak,HAZ,1,no")
}

// ## Blank rows

test "only a row whose cells are all blank may have another width than the header" {
  expect read_rows(each(",", ",,,,,,", "\u{ad}", " ,\u{200e}")).is_empty()
  expect read_rows(each("leak,HAZ,1", ",,,,x", "x")) fails Mistake { line: 2, .. }
}

test "a row that has only exceptions, remarks or links isn't blank" {
  cells = each("no key,,", ",fixed,", ",,was", ",fixed,was")
  expect read_rows(",,,,,,\n,,,,{cells}\n", more: all_optional) fails Mistake {
    line: 3,
    message: "the phrase has no words",
  }
}

test "a table that has only blank rows has no header" {
  expect read(",,,\n , \n") fails Mistake { message: "the header has no column \"phrase\"", .. }
}

// ## The required cells

test "rows are read, and their negations are spelled as a note's words are" {
  expect read_rows(" Gas  leak , S01 , 90 ,No  ISN’T w/o\n,,,\nest,E09,-1,\n") == [
    Phrase {
      text: "Gas leak",
      code: "S01",
      rank: 90,
      negations: Frozen.of(["no", "isn't", "w/o"]),
    },
    Phrase { text: "est", code: "E09", rank: -1 },
  ]
}

test "a phrase needs a word and a code" {
  expect read_rows("{each("", " ", "??")},S01,1,") fails Mistake {
    line: 2,
    message: "the phrase has no words",
  }

  expect read_rows("dog, ,1,") fails Mistake { line: 2, message: "the code is empty" }
}

test "a rank is a whole number" {
  rank = each("", "high", "1.5", "9223372036854775808")
  expect read_rows("dog,S01,{rank},") fails Mistake { line: 2, .. }
}

test "negations are single words with spaces between them" {
  negations = each("no|not", "no, not", "no/not", "no-one", "-")
  expect read_rows("dog,S01,1,\"{negations}\"") fails Mistake { line: 2, .. }
}

// ## Exceptions

fn exceptions_in(cell: Str) -> List<Text> { spelled(leak_with(exceptions: cell).exceptions) }

test "semicolons divide exceptions, and blank pieces are skipped" {
  expect exceptions_in("; No  ACCESS ;; \u{a0};\nno-one home\r\n;") == ["no access", "no one home"]
  expect exceptions_in(each("", " ", ";")).is_empty()
}

test "an exception needn't have a negation, and may be repeated" {
  expect exceptions_in("west side; west side") == ["west side", "west side"]
}

test "an exception needs a word" {
  expect exceptions_in("no key; ??") fails Mistake {
    line: 2,
    message: "the exception \"??\" has no words",
  }
}

test "an exception can't have a clause end inside it" {
  gap = each(", ", ". ", "\n", "\r\n", "\u{2028}", " - ", " but ", "；")
  expect exceptions_in("no answer; no access{gap}no key") fails Mistake { line: 2, .. }
}

test "a clause end at an exception's edge isn't inside it, and nor is a number's point" {
  expect exceptions_in("(no key).; but no access; no 1.5") == ["no key", "but no access", "no 1.5"]
}

// ## Remarks and links

test "remarks are read as exceptions are, and links as negations are" {
  leak = leak_with(remarks: "; FIXED;; not-found\n; (but ok).; fixed", links: " Was ISN’T\nbut was")
  expect spelled(leak.remarks) == ["fixed", "not found", "but ok", "fixed"]
  expect leak.links.value == ["was", "isn't", "but", "was"]
}

test "a remark needs a word, and can't have a clause end or a sign inside it" {
  (typed, problem) = each(
    ("??", "has no words"),
    ("fixed, repaired", "has a clause end inside it (put ; between remarks)"),
    ("fixed\nrepaired", "has a clause end inside it (put ; between remarks)"),
    ("old but fixed", "has a clause end inside it (put ; between remarks)"),
    ("psi ≥ 5", "has the sign ≥, but signs aren't matched"),
  )
  expect leak_with(remarks: "none; {typed}") fails Mistake {
    line: 2,
    message: "the remark \"{typed}\" {problem}",
  }
}

test "links are single words, even in a row that has no remarks" {
  typed = each("was;is", "was,", "has-been", "-", "=")
  expect leak_with(remarks: each("fixed", ""), links: "at {typed}") fails Mistake {
    line: 2,
    message: "the link \"{typed}\" isn't one word (put only spaces between links)",
  }
}

test "a link can't be one of its own row's negations, however it's typed" {
  typed = each("never", "NEVER", "ｎｅｖｅｒ")
  expect leak_with(remarks: each("fixed", ""), links: "was {typed}") fails Mistake {
    line: 2,
    message: "the link \"{typed}\" is also the row's negation \"never\"",
  }

  expect read_rows("dog,D,1,never,\nleak,L,1,no,never\n", more: "links").size == 2
}

// ## Signs

// The last eight are the first three as other keyboards type them: wide, small, raised and lowered.
const comparisons = "<>=≤≥≠＜＞＝﹤﹥﹦⁼₌"

test "a comparison is refused wherever a phrase or an exception has it" {
  sign = comparisons.char_list()[each(0..comparisons.char_count())]
  typed = each("{sign}", "{sign}10", "psi{sign}10", "psi {sign} 10", "psi 10{sign}")
  (kind, row) = each(
    ("phrase", "{typed},LOW,1,,"),
    ("exception", "leak,HAZ,1,no,{typed}"),
    ("exception", "leak,HAZ,1,no,no key; {typed}; no access"),
  )
  expect read_rows("dog,DOG,1,,\n{row}\n", more: "exceptions") fails Mistake {
    line: 3,
    message: "the {kind} \"{typed}\" has the sign {sign}, but signs aren't matched",
  }
}

test "of all symbols and punctuation marks, just comparisons and semicolons get a phrase refused" {
  ranges = unicode.property_ranges(each("Symbol", "Punctuation"))
    else panic("Unicode has these properties")
  var misjudged = ""
  for range in ranges.chunks(2) {
    for code in range[0]..=range[1] {
      sign = Char(code)
      var is_refused = false
      _ = read_row(2, ["psi {sign}10", "LOW", "1", "", "", "", ""]) catch _ { is_refused = true }
      if is_refused != "{comparisons};；".char_list().has(sign) { misjudged.push_char(sign) }
    }
  }

  expect misjudged == ""
}

test "a code, or a column that's ignored, may have a sign" {
  expect read_rows("low,P<10,1,,psi<10\n", more: "why")[0].code == "P<10"
}

import ./phrase_table

const phrases = """
  phrase,code,rank,negations
  dog,DOG,50,no
  dog loose,LOOSE,90,no
  gate locked,GATE,50,
  leak,LEAK,99,no
  """

const leak_only = "phrase,code,rank,negations\nleak,HAZ,100,no not w/o\n"
const first_line = "id,code,decided_by,overruled,cancelled\n"

fn report_with(table_file: Str, notes: Str) -> Text {
  code_notes(Finder(phrase_table.read(table_file)), notes)
}

fn report_on(rows: Str) -> Text { report_with(phrases, "id,note\n{rows}") }

// ## The report's rows

test "a row has the phrase that decided, those it overruled and those that were cancelled" {
  expect report_on(`7,"gate locked, no leak, dog loose"`)
    == first_line
      + "7,LOOSE,dog loose [LOOSE rank 90 word 5],"
      + "gate locked [GATE rank 50 word 1]; dog [DOG rank 50 word 5],leak [LEAK rank 99 word 4]\n"
}

test "a note with no code still gets a row" {
  expect report_on("1,\n2,read ok\n3,no dog\n")
    == "{first_line}1,,,,\n2,,,,\n3,,,,dog [DOG rank 50 word 2]\n"
}

test "a day with no notes has just the header" { expect report_on("") == first_line }

test "ids are copied as they are, in their order, even if they repeat" {
  expect report_on("007,\n\"a,b\",\n 1,\n007,\n")
    == "{first_line}007,,,,\n\"a,b\",,,,\n 1,,,,\n007,,,,\n"
}

// ## Ranks

test "the highest rank decides, then the earlier start, and then the longer phrase" {
  table_file = """
    phrase,code,rank,negations
    gate,GATE,50,
    dog,DOG,50,no
    gate locked,LOCK,50,
    locked out,OUT,60,
    est,EST,-1,
    """

  notes = """
    id,note
    1,"dog, gate locked"
    2,"gate locked, dog"
    3,gate locked out
    4,"west side, est"
    5,"no dog, dog"
    """

  expect report_with(table_file, notes) == first_line + """
    1,DOG,dog [DOG rank 50 word 1],gate locked [LOCK rank 50 word 2]; gate [GATE rank 50 word 2],
    2,LOCK,gate locked [LOCK rank 50 word 1],gate [GATE rank 50 word 1]; dog [DOG rank 50 word 3],
    3,OUT,locked out [OUT rank 60 word 2],gate locked [LOCK rank 50 word 1]; gate [GATE rank 50 word 1],
    4,EST,est [EST rank -1 word 3],,
    5,DOG,dog [DOG rank 50 word 3],,dog [DOG rank 50 word 2]

    """
}

// ## Words and clauses

test "a phrase matches whole words, in any form of their letters" {
  expect report_with(leak_only, "id,note\n1,ＬＥＡＫ\n2,leaks\n")
    == "{first_line}1,HAZ,leak [HAZ rank 100 word 1],,\n2,,,,\n"
}

test "a backtick between two letters is an apostrophe, in notes and in the table" {
  table_file = """
    phrase,code,rank,negations
    est,EST,10,don't won`t
    can't read,DIAL,50,
    leak,HAZ,100,no
    """

  notes = """
    id,note
    1,don`t est
    2,won't est
    3,can`t read
    4,`leak` at valve
    """

  expect report_with(table_file, notes) == first_line + """
    1,,,,est [EST rank 10 word 2]
    2,,,,est [EST rank 10 word 2]
    3,DIAL,can't read [DIAL rank 50 word 1],,
    4,HAZ,leak [HAZ rank 100 word 1],,

    """
}

test "a number sign isn't the word no, and a trademark sign isn't part of a word" {
  expect report_on("1,meter № 12 leak\n2,meter Nº 12 leak\n3,dog™ loose\n4,¨dog¨\n")
    == first_line
      + "1,LEAK,leak [LEAK rank 99 word 3],,\n"
      + "2,LEAK,leak [LEAK rank 99 word 4],,\n"
      + "3,LOOSE,dog loose [LOOSE rank 90 word 1],dog [DOG rank 50 word 1],\n"
      + "4,DOG,dog [DOG rank 50 word 1],,\n"
}

test "a note may have signs, which only separate its words" {
  expect report_with(
    "phrase,code,rank,negations\npressure 10,LOW,50,\n",
    "id,note\n1,pressure >10\n",
  ) == "{first_line}1,LOW,pressure 10 [LOW rank 50 word 1],,\n"
}

test "a bullet, and the ideographic stop and comma, end a clause" {
  table_file = """
    phrase,code,rank,negations
    leak,HAZ,100,no
    dog,DOG,40,no
    gate locked,LOCK,70,no
    """

  notes = """
    id,note
    1,no dog • leak
    2,no dog。leak
    3,no dog、leak
    4,no dog / leak
    5,gate • locked
    """

  expect report_with(table_file, notes) == first_line + """
    1,HAZ,leak [HAZ rank 100 word 3],,dog [DOG rank 40 word 2]
    2,HAZ,leak [HAZ rank 100 word 3],,dog [DOG rank 40 word 2]
    3,HAZ,leak [HAZ rank 100 word 3],,dog [DOG rank 40 word 2]
    4,,,,leak [HAZ rank 100 word 3]; dog [DOG rank 40 word 2]
    5,,,,

    """
}

test "a line break is spacing in the table, but ends a clause in a note" {
  table_file = "phrase,code,rank,negations\n\"gate\nlocked\",GATE,1,\n"
  expect report_with(table_file, "id,note\n1,gate locked\n2,\"gate\nlocked\"\n")
    == "{first_line}1,GATE,gate locked [GATE rank 1 word 1],,\n2,,,,\n"
}

// ## Negations and exceptions

test "a negation reaches to the end of its clause, and no further" {
  notes = """
    id,note
    1,read w/o leak
    2,no 1.5 gal leak
    3,no vis. leak
    4,no-leak
    5,no dog - leak
    6,no dog but leak
    """

  expect report_with(leak_only, notes) == first_line + """
    1,,,,leak [HAZ rank 100 word 3]
    2,,,,leak [HAZ rank 100 word 4]
    3,HAZ,leak [HAZ rank 100 word 3],,
    4,,,,leak [HAZ rank 100 word 2]
    5,HAZ,leak [HAZ rank 100 word 3],,
    6,HAZ,leak [HAZ rank 100 word 4],,

    """
}

test "a second negation doesn't undo the first" {
  expect report_with(leak_only, "id,note\n1,not no leak\n")
    == "{first_line}1,,,,leak [HAZ rank 100 word 3]\n"
}

test "a negation doesn't reach into the next note" {
  expect report_on("1,no\n2,leak\n") == "{first_line}1,,,,\n2,LEAK,leak [LEAK rank 99 word 1],,\n"
}

test "a table with no exceptions lets any earlier negation cancel" {
  table_file = "phrase,code,rank,negations\nleak,HAZ,100,no\nno access,ACC,60,\n"
  expect report_with(table_file, "id,note\n1,no access due to leak\n")
    == "{first_line}1,ACC,no access [ACC rank 60 word 1],,leak [HAZ rank 100 word 5]\n"
}

test "the words of a row's exceptions aren't negations for that row, though others still are" {
  table_file = """
    phrase,code,rank,negations,exceptions
    leak,HAZ,100,no not,no access; no one home
    dog,DOG,40,no,no one home
    no access,ACC,60,,
    """

  notes = """
    id,note
    1,no access due to leak
    2,NO-ACCESS leak
    3,no one home dog in yard
    4,no access dog in yard
    5,no access no sign of leak
    6,no dog no access leak
    7,"no one, home"
    """

  expect report_with(table_file, notes) == first_line + """
    1,HAZ,leak [HAZ rank 100 word 5],no access [ACC rank 60 word 1],
    2,HAZ,leak [HAZ rank 100 word 3],no access [ACC rank 60 word 1],
    3,DOG,dog [DOG rank 40 word 4],,
    4,ACC,no access [ACC rank 60 word 1],,dog [DOG rank 40 word 3]
    5,ACC,no access [ACC rank 60 word 1],,leak [HAZ rank 100 word 6]
    6,ACC,no access [ACC rank 60 word 3],,leak [HAZ rank 100 word 5]; dog [DOG rank 40 word 2]
    7,,,,

    """
}

test "an exception may overlap the phrase, but the word just before it always cancels" {
  table_file = """
    Exceptions,phrase,code,rank,negations
    ; Meter No ;; no leak; not only leak; west side;,leak,HAZ,100,no not
    """

  notes = """
    id,note
    1,meter no 12 leak
    2,meter no leak
    3,no leak
    4,not only leak
    5,not only a leak
    6,"meter, no 12 leak"
    7,no leak or leak
    """

  expect report_with(table_file, notes) == first_line + """
    1,HAZ,leak [HAZ rank 100 word 4],,
    2,,,,leak [HAZ rank 100 word 3]
    3,,,,leak [HAZ rank 100 word 2]
    4,HAZ,leak [HAZ rank 100 word 3],,
    5,,,,leak [HAZ rank 100 word 4]
    6,,,,leak [HAZ rank 100 word 4]
    7,HAZ,leak [HAZ rank 100 word 4],,leak [HAZ rank 100 word 2]

    """
}

// ## Remarks and links

test "with no links, a remark must come straight after the phrase" {
  table_file = """
    phrase,code,rank,negations,cleared_by
    leak,HAZ,100,no,fixed
    """

  notes = """
    id,note
    1,leak fixed
    2,leak was fixed
    3,leak unfixed
    """

  expect report_with(table_file, notes) == first_line + """
    1,,,,leak [HAZ rank 100 word 1 cleared at word 2]
    2,HAZ,leak [HAZ rank 100 word 1],,
    3,HAZ,leak [HAZ rank 100 word 1],,

    """
}

test "a remark clears the phrase before it, over a few links, and the best of the others decides" {
  table_file = """
    phrase,code,rank,negations,cleared_by,links
    leak,HAZ,100,no not,fixed; not found; none,was has been now at the valve
    gate locked,LOCK,70,no,,
    """

  notes = """
    id,note
    1,leak fixed
    2,LEAK was Not-Found
    3,"leak fixed, gate locked"
    4,leak not fixed
    5,leak needs to be fixed
    6,fixed leak
    7,leak at the valve has been fixed today
    8,leak at the valve has now been fixed
    9,leak fixed new leak at valve
    10,no leak fixed
    11,gate locked fixed
    """

  expect report_with(table_file, notes) == first_line + """
    1,,,,leak [HAZ rank 100 word 1 cleared at word 2]
    2,,,,leak [HAZ rank 100 word 1 cleared at word 3]
    3,LOCK,gate locked [LOCK rank 70 word 3],,leak [HAZ rank 100 word 1 cleared at word 2]
    4,HAZ,leak [HAZ rank 100 word 1],,
    5,HAZ,leak [HAZ rank 100 word 1],,
    6,HAZ,leak [HAZ rank 100 word 2],,
    7,,,,leak [HAZ rank 100 word 1 cleared at word 7]
    8,HAZ,leak [HAZ rank 100 word 1],,
    9,HAZ,leak [HAZ rank 100 word 4],,leak [HAZ rank 100 word 1 cleared at word 2]
    10,,,,leak [HAZ rank 100 word 2]
    11,LOCK,gate locked [LOCK rank 70 word 1],,

    """
}

test "a remark in the next clause, or one that ends with a negation, clears only if it ends its clause" {
  table_file = """
    phrase,code,rank,negations,cleared_by,links
    leak,HAZ,100,no not,fixed; none; no; but repaired,now at valve
    """

  notes = """
    id,note
    1,leak: none
    2,leak at valve - now fixed
    3,"(leak) - fixed, read ok"
    4,"leak, fixed gate"
    5,"leak, at valve, fixed"
    6,leak but fixed
    7,"leak, but repaired"
    8,leak no
    9,leak? no. read ok
    10,leak no dog
    """

  expect report_with(table_file, notes) == first_line + """
    1,,,,leak [HAZ rank 100 word 1 cleared at word 2]
    2,,,,leak [HAZ rank 100 word 1 cleared at word 5]
    3,,,,leak [HAZ rank 100 word 1 cleared at word 2]
    4,HAZ,leak [HAZ rank 100 word 1],,
    5,HAZ,leak [HAZ rank 100 word 1],,
    6,HAZ,leak [HAZ rank 100 word 1],,
    7,,,,leak [HAZ rank 100 word 1 cleared at word 2]
    8,,,,leak [HAZ rank 100 word 1 cleared at word 2]
    9,,,,leak [HAZ rank 100 word 1 cleared at word 2]
    10,HAZ,leak [HAZ rank 100 word 1],,

    """
}

test "a remark that has a word inside an exception doesn't clear" {
  table_file = """
    links,cleared_by,exceptions,phrase,code,rank,negations
    is,inside; tied up,inside fence; up front,dog,DOG,40,no
    at meter valve,fixed; no,meter no; no access; at valve,leak,HAZ,100,no
    """

  notes = """
    id,note
    1,dog is inside read ok
    2,dog inside fence
    3,dog tied up front
    4,leak at meter no. 12
    5,leak at valve no. 12
    6,no access leak fixed
    """

  expect report_with(table_file, notes) == first_line + """
    1,,,,dog [DOG rank 40 word 1 cleared at word 3]
    2,DOG,dog [DOG rank 40 word 1],,
    3,DOG,dog [DOG rank 40 word 1],,
    4,HAZ,leak [HAZ rank 100 word 1],,
    5,,,,leak [HAZ rank 100 word 1 cleared at word 4]
    6,,,,leak [HAZ rank 100 word 3 cleared at word 4]

    """
}

// These phrases and remarks share words with one another.
const overlapping = """
  phrase,code,rank,negations,cleared_by,links
  leak,HAZ,100,not,fixed; Fixed;; now fixed; not found,now leak
  gas leak,GAS,200,,leak fixed; capped,
  fixed,WORK,5,,,
  dog,DOG,40,not,,
  locked but open,LOCK,70,,today,
  """

test "a remark clears only its own row's phrase, and may clear it in several places" {
  notes = """
    id,note
    1,gas leak fixed
    2,gas leak capped
    3,leak leak fixed
    """

  expect report_with(overlapping, notes) == first_line + """
    1,GAS,gas leak [GAS rank 200 word 1],fixed [WORK rank 5 word 3],leak [HAZ rank 100 word 2 cleared at word 3]
    2,HAZ,leak [HAZ rank 100 word 2],,gas leak [GAS rank 200 word 1 cleared at word 3]
    3,WORK,fixed [WORK rank 5 word 3],,leak [HAZ rank 100 word 1 cleared at word 3]; leak [HAZ rank 100 word 2 cleared at word 3]

    """
}

test "a remark uses up no words, so they may still be a phrase or a negation" {
  notes = """
    id,note
    1,leak now fixed
    2,"not dog, leak not found"
    3,leak not found dog
    """

  expect report_with(overlapping, notes) == first_line + """
    1,WORK,fixed [WORK rank 5 word 3],,leak [HAZ rank 100 word 1 cleared at word 2]
    2,,,,leak [HAZ rank 100 word 3 cleared at word 4]; dog [DOG rank 40 word 2]
    3,,,,leak [HAZ rank 100 word 1 cleared at word 2]; dog [DOG rank 40 word 4]

    """
}

test "a remark is measured from the clause of the phrase's last word" {
  notes = """
    id,note
    1,locked but open today only
    """

  expect report_with(overlapping, notes) == first_line + """
    1,,,,locked but open [LOCK rank 70 word 1 cleared at word 4]

    """
}

// ## Repeated rows

test "copies of a row are reported as that one row" {
  table_file = """
    phrase,code,rank,negations
    leak,HAZ,100,no
    dog,DOG,40,no
    leak,HAZ,100,no
    leak,HAZ,100,no
    """

  notes = """
    id,note
    1,"dog, leak"
    2,"no leak, dog"
    """

  expect report_with(table_file, notes) == first_line + """
    1,HAZ,leak [HAZ rank 100 word 2],dog [DOG rank 40 word 1],
    2,DOG,dog [DOG rank 40 word 3],,leak [HAZ rank 100 word 2]

    """
}

test "a repeated row adds its negations, and an empty cell takes none away" {
  table_file = """
    phrase,code,rank,negations
    leak,HAZ,100,no
    dog,DOG,40,no
    leak,HAZ,100,without
    leak,HAZ,100,
    """

  notes = """
    id,note
    1,no leak
    2,read without leak
    3,without dog
    4,leak
    """

  expect report_with(table_file, notes) == first_line + """
    1,,,,leak [HAZ rank 100 word 2]
    2,,,,leak [HAZ rank 100 word 3]
    3,DOG,dog [DOG rank 40 word 2],,
    4,HAZ,leak [HAZ rank 100 word 1],,

    """
}

test "a link from one row of a phrase leads to a remark from another" {
  table_file = """
    phrase,code,rank,negations,exceptions,cleared_by,links
    leak,HAZ,100,no,,fixed,
    leak,HAZ,100,,no access,repaired,was
    gate locked,LOCK,70,,,,
    leak,HAZ,100,,,,now
    """

  notes = """
    id,note
    1,"leak was now fixed, gate locked"
    2,leak now repaired
    3,no access due to leak
    4,no sign of leak
    5,leak being fixed
    """

  expect report_with(table_file, notes) == first_line + """
    1,LOCK,gate locked [LOCK rank 70 word 5],,leak [HAZ rank 100 word 1 cleared at word 4]
    2,,,,leak [HAZ rank 100 word 1 cleared at word 3]
    3,HAZ,leak [HAZ rank 100 word 5],,
    4,,,,leak [HAZ rank 100 word 4]
    5,HAZ,leak [HAZ rank 100 word 1],,

    """
}

test "an exception from one row of a phrase stops a remark from another" {
  table_file = """
    phrase,code,rank,negations,exceptions,cleared_by,links
    dog,DOG,90,no,,inside,is
    dog, DOG ,090,,inside fence,,
    """

  notes = """
    id,note
    1,dog is inside
    2,dog inside fence
    """

  expect report_with(table_file, notes) == first_line + """
    1,,,,dog [DOG rank 90 word 1 cleared at word 3]
    2,DOG,dog [DOG rank 90 word 1],,

    """
}

// ## A list in a phrase's cell

// What an analyst may type between the semicolons of a cell.
table Piece | text: Str    | has_words: Bool {
  word      | "leak"       | true
  spaced    | " gas leak " | true
  clauses   | "gate, shut" | true
  wide      | "ｄｏｇ"     | true
  number    | "12"         | true
  empty     | ""           | false
  space     | " \n"        | false
  marks     | "?!"         | false
  sign      | "™"          | false
  invisible | "\u{200b}"   | false
}

test "each wording in a phrase's cell gets the code, unless the table is refused" (
  first: Piece,
  others: List<(Bool, Piece)>,
) {
  var cell = copy first.text
  for (is_wide, piece) in others { cell.add("{if is_wide { "；" } else { ";" }}{piece.text}") }

  wordings = ([first] + others.map(other => other.1)).filter(piece => piece.has_words)
  rows = phrase_table.read("phrase,code,rank,negations\n\"{cell}\",HAZ,1,\n") catch e {
    expect e.line == 2 and wordings.size != 1
    return
  }

  for wording in wordings {
    expect coding.judge(Finder(rows), wording.text).code() == "HAZ"
  }
}

import ./phrase_table

const phrases = """
  phrase,code,rank,negations
  dog,DOG,50,no
  dog loose,LOOSE,90,no
  gate locked,GATE,50,
  leak,LEAK,99,no
  """

const header = "id,code,decided_by,overruled,cancelled\n"

fn report_on(rows: Str) -> Text {
  code_notes(Finder(phrase_table.read(phrases)), "id,note\n{rows}")
}

test "a row has the phrase that decided, those it overruled and those that were cancelled" {
  expect report_on(`7,"gate locked, no leak, dog loose"`)
    == header
      + "7,LOOSE,dog loose [LOOSE rank 90 word 5],"
      + "gate locked [GATE rank 50 word 1]; dog [DOG rank 50 word 5],leak [LEAK rank 99 word 4]\n"
}

test "a note with no code still gets a row" {
  expect report_on("1,\n2,read ok\n3,no dog\n")
    == "{header}1,,,,\n2,,,,\n3,,,,dog [DOG rank 50 word 2]\n"
}

test "ids are copied as they are, in their order, even if they repeat" {
  expect report_on("007,\n\"a,b\",\n 1,\n007,\n")
    == "{header}007,,,,\n\"a,b\",,,,\n 1,,,,\n007,,,,\n"
}

test "a negation doesn't reach into the next note" {
  expect report_on("1,no\n2,leak\n") == "{header}1,,,,\n2,LEAK,leak [LEAK rank 99 word 1],,\n"
}

test "a line break is spacing in the table, but ends a clause in a note" {
  finder = Finder(phrase_table.read("phrase,code,rank,negations\n\"gate\nlocked\",GATE,1,\n"))
  expect code_notes(finder, "id,note\n1,gate locked\n2,\"gate\nlocked\"\n")
    == "{header}1,GATE,gate locked [GATE rank 1 word 1],,\n2,,,,\n"
}

test "a day with no notes has just the header" { expect report_on("") == header }

test "a number sign isn't the word no, and a trademark sign isn't part of a word" {
  expect report_on("1,meter № 12 leak\n2,meter Nº 12 leak\n3,dog™ loose\n4,¨dog¨\n")
    == header
      + "1,LEAK,leak [LEAK rank 99 word 3],,\n"
      + "2,LEAK,leak [LEAK rank 99 word 4],,\n"
      + "3,LOOSE,dog loose [LOOSE rank 90 word 1],dog [DOG rank 50 word 1],\n"
      + "4,DOG,dog [DOG rank 50 word 1],,\n"
}

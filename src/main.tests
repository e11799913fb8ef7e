// These tests run the real main on a simulated machine.
import system { FakeDisk, FakeEnv, FakeLog, FakeStdout }
import tasks
import server/scenarios { CommandResult, run_command, start_command, write_file }

const readme: Str = embed "../README.md"
const example_table: Str = embed "../examples/phrases.csv"
const example_notes: Str = embed "../examples/notes.csv"

const example_report = """
  id,code,decided_by,overruled,cancelled
  1001,SKIP-DOG,dog loose [SKIP-DOG rank 90 word 1],gate locked [SKIP-LOCKED rank 70 word 3]; dog [SKIP-DOG rank 40 word 1],
  1002,,,,leak [SKIP-HAZARD rank 100 word 2]
  1003,EST-DIAL,dial fogged [EST-DIAL rank 50 word 1],est [EST-OTHER rank 10 word 3],
  1004,,,,

  """

const header = "phrase,code,rank,negations"

fn with_tool(scene: fn()) {
  scenarios.run(
    main,
    autostart: false,
    files: [("table", example_table), ("notes", example_notes)],
    scene,
  )
}

fn run_with(table_file: Str, notes: Str = example_notes) -> CommandResult {
  write_file("t.csv", table_file)
  run_command("t.csv", input: notes)
}

fn refusal(exit_code: u8, message: Str) -> CommandResult {
  CommandResult { exit_code, stderr: "notecode: {message}\n" }
}

// ## The example table

// Returns the code that the example table gives a note.
fn example_code(note: Str) -> Text {
  run_with(example_table, "id,note\n1,\"{note}\"\n").stdout.lines()[1].split(',').list()[1]
}

test "the spec's examples, from a file or standard input" with scenarios {
  with_tool(() => {
    expected = CommandResult { stdout: example_report }
    expect run_command("table notes") == expected
    expect run_command("table", input: example_notes) == expected
    expect run_command("table -", input: example_notes) == expected
  })
}

test "README.md shows the example's files and its report as they are" {
  expect readme.contains("```\n{each(example_table, example_notes, example_report)}```")
}

test "the example table keeps a hazard that follows an excepted no" with scenarios {
  with_tool(() => {
    notes = "id,note\n1,no access due to leak\n2,no key dog loose\n3,no answer gate locked\n"
    expect run_with(example_table, notes) == CommandResult {
      stdout: """
        id,code,decided_by,overruled,cancelled
        1,SKIP-HAZARD,leak [SKIP-HAZARD rank 100 word 5],no access [SKIP-ACCESS rank 60 word 1],
        2,SKIP-DOG,dog loose [SKIP-DOG rank 90 word 3],dog [SKIP-DOG rank 40 word 3],
        3,SKIP-LOCKED,gate locked [SKIP-LOCKED rank 70 word 3],,

        """,
    }
  })
}

test "the example table clears a leak that's fixed and a dog that's shut in" with scenarios {
  with_tool(() => {
    for note in [
      "leak fixed",
      "leak not found",
      "leak: none",
      "leak at the meter was repaired",
      "leak has now been fixed",
      "dog inside",
      "dog is inside",
      "dog was tied up",
    ] {
      expect example_code(note) == ""
    }

    expect example_code("leak fixed, gate locked") == "SKIP-LOCKED"
    expect example_code("leak needs to be fixed") == "SKIP-HAZARD"
    expect example_code("leak has not been fixed") == "SKIP-HAZARD"
    expect example_code("dog loose inside") == "SKIP-DOG"
    expect example_code("dog inside fence") == "SKIP-DOG"
    expect example_code("dog is inside fence") == "SKIP-DOG"
  })
}

test "the example table clears the doubtful notes that README.md lists" with scenarios {
  with_tool(() => {
    for note in [
      "leak fixed?",
      "leak fixed but still dripping",
      "dog was tied up now loose",
      "leak, meter fixed",
      "leak, meter not found",
      "dog inside yard",
    ] {
      expect example_code(note) == ""
    }
  })
}

test "the example table codes the other notes in README.md's limits as it says" with scenarios {
  with_tool(() => {
    for note in [
      "Could not read due to gas leak",
      "no entry gas leak",
      "not a friendly dog",
      "no key est",
      "no answer est",
      "no dog ● leak",
      "no dog at 12,2nd meter leak",
      "gate -locked",
    ] {
      expect example_code(note) == ""
    }

    expect example_code("no .5 gal leak") == "SKIP-HAZARD"
    expect example_code("no water- or gas-leak") == "SKIP-HAZARD"
    expect example_code("①no dog ②leak") == "SKIP-DOG"
  })
}

// ## Files as other programs save them

test "notes may have a byte-order mark, CR LF, other columns and quoted cells" with scenarios {
  with_tool(() => {
    rows = "leak,HAZ,100,no\ngate-locked,LOCK,70,no\nLeak,HAZ,100,\ngate locked,LOCK,70,not\n"
    notes = "\u{feff}Note,route,ID\r\n\"no dog\r\nleak\",7,007\r\n  \r\n"
      + "not gate locked,7,\"a,b\"\r\ngate-locked,7,007\r\n"
    expect run_with("{header}\n{rows}", notes) == CommandResult {
      stdout: """
        id,code,decided_by,overruled,cancelled
        007,HAZ,Leak [HAZ rank 100 word 3],,
        "a,b",,,,gate locked [LOCK rank 70 word 2]
        007,LOCK,gate locked [LOCK rank 70 word 1],,

        """,
    }
  })
}

// ## Headings

test "spaces around a heading, and invisible characters in it, don't count" with scenarios {
  with_tool(() => {
    table_file =
      "phrase\u{a0},code,rank,negations,exceptions\u{a0},\u{feff}cleared_by,li\u{200b}nks\n"
        + "leak,HAZ,100,no,no access,fixed,was\n"
    notes = "1,no access due to leak\n2,leak was fixed\n"
    expected = CommandResult {
      stdout: """
        id,code,decided_by,overruled,cancelled
        1,HAZ,leak [HAZ rank 100 word 5],,
        2,,,,leak [HAZ rank 100 word 1 cleared at word 3]

        """,
    }

    expect run_with(table_file.replace("phrase\u{a0}", "phrase"), "id,note\n{notes}") == expected
    expect run_with(table_file, "id\u{200b},\u{a0}note\n{notes}") == expected
  })
}

test "a heading that's nearly right is a mistake, even beside the right one" with scenarios {
  with_tool(() => {
    expect run_with("{header},exception\nleak,HAZ,100,no,no access\n")
      == refusal(1, "t.csv, line 1: the heading \"exception\" should be \"exceptions\"")
    expect run_with("{header},cleared_by,Cleared By\nleak,HAZ,100,no,fixed,repaired\n")
      == refusal(1, "t.csv, line 1: the heading \"Cleared By\" should be \"cleared_by\"")
    expect run_with("\n{header},Link\n")
      == refusal(1, "t.csv, line 2: the heading \"Link\" should be \"links\"")
  })
}

test "a missing column is reported ahead of a heading that's nearly right" with scenarios {
  with_tool(() => {
    expect run_with("exception,phrase,code,negations\nno access,leak,HAZ,no\n")
      == refusal(1, "t.csv, line 1: the header has no column \"rank\"")
  })
}

test "other headings are ignored, and so are near ones among the notes" with scenarios {
  with_tool(() => {
    table_file = """
      phrase,code,rank,negations,comment,linked to
      leak;,HAZ,100,no,a; b,x
      "gate, locked",LOCK,70,no,,
      """

    notes = "id,note,link\n1,leak,x\n2,gate; locked,\n3,gate locked,\n"
    expect run_with(table_file, notes) == CommandResult {
      stdout: """
        id,code,decided_by,overruled,cancelled
        1,HAZ,leak; [HAZ rank 100 word 1],,
        2,LOCK,"gate, locked [LOCK rank 70 word 1]",,
        3,,,,

        """,
    }
  })
}

// ## Blank rows

test "a row of blank cells is skipped in the table, and above the notes' header" with scenarios {
  with_tool(() => {
    table_file = ",,,\n , \nphrase,code,rank,negations\n,,\nleak,HAZ,100,no\n,,,,,,\n"
    expect run_with(table_file, ",\nid,note\n1,leak\n,\n2,no leak\n") == CommandResult {
      stdout: """
        id,code,decided_by,overruled,cancelled
        1,HAZ,leak [HAZ rank 100 word 1],,
        ,,,,
        2,,,,leak [HAZ rank 100 word 2]

        """,
    }
  })
}

test "below the notes' header, a row of blank cells must have the header's width" with scenarios {
  with_tool(() => {
    expect run_with("{header}\nleak,HAZ,100,no\n", "id,note\n1,leak\n,,\n2,no leak\n") == refusal(
      1,
      "standard input, line 3: a row has a different number of cells than the header (a cell that has a comma needs quotes)",
    )
  })
}

test "a skipped row counts in line numbers" with scenarios {
  with_tool(() => {
    expect run_with(",,,\n{header}\ndog,DOG,40,no\nleak; leaking,HAZ,100,no\n") == refusal(
      1,
      "t.csv, line 4: the phrase \"leak; leaking\" has a semicolon between words (give each phrase its own row)",
    )
  })
}

// ## A row's cells

test "a list in a phrase's cell is a mistake" with scenarios {
  with_tool(() => {
    for cell in ["leak; leaking", "leak；leaking"] {
      expect run_with("{header}\ndog,DOG,40,no\n{cell},HAZ,100,no\n") == refusal(
        1,
        "t.csv, line 3: the phrase \"{cell}\" has a semicolon between words (give each phrase its own row)",
      )
    }
  })
}

test "a small semicolon or a Greek question mark in a phrase only ends a clause" with scenarios {
  with_tool(() => {
    for cell in ["leak﹔ leaking", "leak\u{37e} leaking"] {
      table_file = "{header},comment\n,,,,hazards\n{cell},HAZ,100,no,\n"
      expect run_with(table_file, "id,note\n1,leak\n2,\"leak, leaking\"\n") == CommandResult {
        stdout: """
          id,code,decided_by,overruled,cancelled
          1,,,,
          2,HAZ,{cell} [HAZ rank 100 word 1],,

          """,
      }
    }
  })
}

test "a code that has only invisible characters is a mistake" with scenarios {
  with_tool(() => {
    expect run_with("{header}\nleak,\u{200b},100,no\ndog,DOG,40,no\n")
      == refusal(1, "t.csv, line 2: the code is empty")
  })
}

test "invisible characters don't count in a code or a rank, but stay in an id" with scenarios {
  with_tool(() => {
    rows = "leak,HAZ\u{200b},100,no\nleak,HAZ,100\u{200b},not\ndog,\u{200b} D\u{200b}OG,40,no\n"
    notes = "id,note\n1\u{200b},\"dog, leak\"\n2,not a leak\n"
    expect run_with("{header}\n{rows}", notes) == CommandResult {
      stdout: """
        id,code,decided_by,overruled,cancelled
        1\u{200b},HAZ,leak [HAZ rank 100 word 2],dog [DOG rank 40 word 1],
        2,,,,leak [HAZ rank 100 word 3]

        """,
    }
  })
}

test "a sign in a phrase, an exception or a remark is a mistake" with scenarios {
  with_tool(() => {
    expect run_with("{header}\nleak,HAZ,100,no\npressure <10,LOW,50,\n") == refusal(
      1,
      "t.csv, line 3: the phrase \"pressure <10\" has the sign <, but signs aren't matched",
    )

    expect run_with("{header},exceptions\nleak,HAZ,100,no,no access; no ≥ 5\n") == refusal(
      1,
      "t.csv, line 2: the exception \"no ≥ 5\" has the sign ≥, but signs aren't matched",
    )

    rows = "leak,HAZ,100,no,,fixed,\nleak,HAZ,100,no,,psi ≥ 5,\n"
    expect run_with("{header},exceptions,cleared_by,links\n{rows}") == refusal(
      1,
      "t.csv, line 3: the remark \"psi ≥ 5\" has the sign ≥, but signs aren't matched",
    )
  })
}

test "a comma in an exception or a remark is a mistake" with scenarios {
  with_tool(() => {
    excepting = "dog,DOG,40,no,no key\nleak,HAZ,100,no,\"no access, no key\"\n"
    expect run_with("{header},exceptions\n{excepting}") == refusal(
      1,
      "t.csv, line 3: the exception \"no access, no key\" has a clause end inside it (put ; between exceptions)",
    )

    clearing = "dog,DOG,40,no,inside\nleak,HAZ,100,no,\"fixed, repaired\"\n"
    expect run_with("{header},cleared_by\n{clearing}") == refusal(
      1,
      "t.csv, line 3: the remark \"fixed, repaired\" has a clause end inside it (put ; between remarks)",
    )
  })
}

test "a link that isn't one word is a mistake" with scenarios {
  with_tool(() => {
    expect run_with("{header},links\ndog,DOG,40,no,is was\nleak,HAZ,100,no,was;is\n") == refusal(
      1,
      "t.csv, line 3: the link \"was;is\" isn't one word (put only spaces between links)",
    )
  })
}

test "a link that's one of its row's negations is a mistake" with scenarios {
  with_tool(() => {
    expect run_with("{header},cleared_by,links\nleak,HAZ,100,no never,fixed,was NEVER\n")
      == refusal(1, "t.csv, line 2: the link \"NEVER\" is also the row's negation \"never\"")
  })
}

// ## Repeated rows

test "a repeat with another code or rank is a mistake" with scenarios {
  with_tool(() => {
    expect run_with("{header}\nleak,HAZ,100,no\ndog,DOG,40,no\nleak,haz,100,no\n")
      == refusal(1, "t.csv, line 4: the phrase \"leak\" is already on line 2")

    rows = "dog,DOG,40,no\nleak,HAZ,100,no\nleak,HAZ,100,not\nleak,HAZ,99,no\n"
    expect run_with("{header}\n{rows}")
      == refusal(1, "t.csv, line 5: the phrase \"leak\" is already on line 3")
  })
}

test "a link that's a negation in another row of its phrase is a mistake" with scenarios {
  with_tool(() => {
    rows = "leak,HAZ,100,,fixed,was never\ndog,DOG,40,no,,\nleak,HAZ,100,no never,,\n"
    expect run_with("{header},cleared_by,links\n{rows}") == refusal(
      1,
      "t.csv, line 4: \"never\" is both a link and a negation of \"leak\", first listed on line 2",
    )
  })
}

// ## Exit codes

test "a mistake in either file exits with 1, names that file, and prints no rows" with scenarios {
  with_tool(() => {
    write_file("bad", "{example_table}Dog,SKIP-OTHER,5,,,,\n")
    expect run_command("bad notes")
      == refusal(1, "bad, line 9: the phrase \"Dog\" is already on line 4")
    expect run_command("table bad") == refusal(1, "bad, line 1: the header has no column \"id\"")
    expect run_with(example_table, "{example_notes}1005,\"dog\n")
      == refusal(1, "standard input, line 6: a quote isn't closed")
  })
}

test "a file that can't be read, or a wrong command line, exits with 2" with scenarios {
  with_tool(() => {
    expect run_command("x notes") == refusal(2, "\"x\": no such file or folder")
    expect run_command("table x") == refusal(2, "\"x\": no such file or folder")
    expect run_command("").exit_code == 2
    expect run_command("--help").stdout.contains("usage")
  })
}

fn disk_with_examples() -> FakeDisk {
  var disk = FakeDisk.new()
  disk.files["table"] = copy example_table.bytes
  disk.files["notes"] = copy example_notes.bytes
  disk
}

// The simulated machine's output can't fail, so this test calls main on separate fakes.
test "lost output exits with 3"
    with Stdout, Console = FakeStdout { lost: true },
      Env = FakeEnv { arguments: ["table", "notes"], trusts_arguments: true },
      Fs, Disk, FileInfo, FileControl = disk_with_examples(),
      Log = FakeLog.new() {
  expect main() == 3
  expect Log.lines
    == [`notecode: the output is incomplete: "standard output": the system reported an error`]
}

test "a reader that goes away ends the tool with 141" with scenarios {
  with_tool(() => {
    process = start_command("table notes")
    process.close_output()
    expect process.wait_for_exit(1m) == 141
  })
}

// ## Damaged input

// Changes one byte of a valid file, or truncates the file there. A panic, or a loop that stops
// making progress, fails this test.
test "damaged input is coded or refused" (in_table: Bool, position: u16, new_byte: u8?) {
  var table_file = copy example_table.bytes, notes_file = copy example_notes.bytes
  edit damaged = if in_table { table_file } else { notes_file }
  index = Int(position) % damaged.size
  if new_byte is some(byte) { damaged[index] = byte } else { damaged.truncate(index) }
  tasks.isolated(limits: tasks.Limits { cpu: :total(1s), memory: 1 << 28 }, () => {
    _ = report.code_notes(Finder(phrase_table.read(table_file)), notes_file) catch Mistake(_) {
      return
    }
  })
}

// notecode TABLE [NOTES]
//
// Reads the phrase table and a day's notes, and writes the report to standard output.
must be proved

import cli
import io
import system
import ./mistake { Mistake }
import ./phrase_table
import ./report
import ./search { Finder }

// Gives each meter reader's note a skip or estimate code, or none, and prints a report as CSV.
data Options {
  // a CSV file with the columns phrase, code, rank and negations,
  // and maybe exceptions, cleared_by and links
  phrases: cli.File,
  notes: cli.FileOrDash?,  // a CSV file with the columns id and note (default: standard input)
}

Options is cli.Cli { phrases as "TABLE", notes as "NOTES" }

// The ways that a run can fail. Each one holds the message for the user.
type Failure = bad_input(Text) | read_failed(Text) | write_failed(Text)

fn read_file(path: Path?) -> List<u8> {
  io.reader_or_stdin(path).read_all() catch e { fail Failure.read_failed("{e}") }
}

fn located(file_name: Str, mistake: Mistake) -> Failure {
  :bad_input("{file_name}, line {mistake.line}: {mistake.message}")
}

fn load_table(file: cli.File) -> Finder {
  // The phrases come from all that was read from the file.
  claim if succeeds {
    any phrase_table.read(parsed) returned phrases {
      result.phrases() == phrases and (last read_file returned whole and whole == parsed)
    }
  }

  contents = read_file(file.path())
  phrases = phrase_table.read(contents) catch e { fail located(file.text(), e) }
  Finder(phrases) catch _ {
    fail Failure.bad_input("{file.text()}: the table is too large to search")
  }
}

fn run(options: Options) {
  // What's printed is the whole report for these notes and this table, and nothing else.
  claim if succeeds {
    any report.code_notes(used, notes_read) returned coded {
      io.printed() == coded
        and (any load_table(_) returned loaded { identical(loaded, used) })
        and (last read_file returned contents and contents == notes_read)
    }
  }

  // A mistake in either file, or a file that can't be read, leaves no rows at all.
  claim if fails :bad_input(_) | :read_failed(_) { io.printed() == "" }

  finder = load_table(options.phrases)
  notes_file = options.notes?.file()
  notes = read_file(notes_file?.path())

  // The whole report is made before any is printed, so that a mistake can't leave part of a day.
  output = report.code_notes(finder, notes) catch e {
    fail located(notes_file?.text() else "standard input", e)
  }

  io.with_stdout(printer => printer(output)) catch e {
    fail Failure.write_failed("the output is incomplete: {e.text()}")
  }
}

// Prints the message on standard error, with any control characters escaped, and returns the code.
fn report_error(exit_code: u8, message: Str) -> u8 {
  io.report(exit_code, "notecode: {system.unquoted_line(message)}")
}

fn main() -> u8 {
  // Billing can trust an exit code of 0, and tell lost output from a mistake in a file.
  claim cli.read<Options> called
  claim if cli.read<Options> returned _ { (result == 0) == (run returned _) }
  claim if run failed _ { result != 0 }
  claim if run failed :write_failed(_) { result == 3 }

  options = cli.read<Options>("notecode") catch e { return cli.report(e) }
  run(options) catch failure {
    return match failure {
      :bad_input(message) => report_error(1, message)
      :read_failed(message) => report_error(2, message)
      :write_failed(message) => report_error(3, message)
    }
  }

  0
}

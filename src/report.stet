// Codes a day's notes, and writes the report as CSV.
import csv
import ./coding
import ./header { Column }
import ./output { Output, as_bytes }
import ./ranking { Occurrence }
import ./search { Finder }
import ./sheet { Sheet }
import ./verdict { Cancellation, Verdict }

const columns: List<Column> = [Column { name: "id" }, Column { name: "note" }]
const headings: List<Text> = ["id", "code", "decided_by", "overruled", "cancelled"]

pub fn code_notes(finder: Finder, notes: [u8]) -> Text {
  spec given = sheet.rows_in(notes, ["id", "note"], :empty_lines)

  // Read back as CSV, the report has its header and then one row for each note, in order.
  claim if succeeds { csv.table_of(result, ',').size == 1 + given.size }
  claim if succeeds { csv.table_of(result, ',')[0] == as_bytes(headings) }

  // Each row is made from just the table, and that note's own id and text.
  claim if succeeds {
    every at in 0..given.size {
      any id: Text, text: Text {
        given[at] == [id.bytes, text.bytes]
          and csv.table_of(result, ',')[at + 1] == as_bytes(row(id, coding.judge(finder, text)))
      }
    }
  }

  var input = Sheet(notes, columns, skipping: :empty_lines), report = Output()
  report.add(headings)
  while input.next() is some(cells) {
    spec done = report.rows.size - 1

    invariant 0 <= done <= given.size and input.remaining() == given[done..]
    invariant every at in 0..done {
      any id: Text, text: Text {
        given[at] == [id.bytes, text.bytes]
          and report.rows[at + 1] == row(id, coding.judge(finder, text))
      }
    }

    report.add(row(cells[0], coding.judge(finder, cells[1])))
  }

  report.into_text()
}

fn row(id: Str, decided: Verdict) -> List<Text> {
  // Billing reads the first two cells.
  claim result[0] == id and result[1] == (decided.code() else "")
  claim result.size == 5

  cancelled = decided.cancelled.map(it => describe_cancelled(it)).join("; ")
  code = decided.code() else return [id, "", "", "", cancelled]
  [id, code, describe(decided.standing[..1]), describe(decided.standing[1..]), cancelled]
}

fn describe(occurrences: [Occurrence]) -> Text { occurrences.map(it => entry(it, "")).join("; ") }

fn describe_cancelled(it: Cancellation) -> Text {
  match it.reason {
    :negated => entry(it.place, "")
    :cleared(at) => entry(it.place, " cleared at word {at + 1}")
  }
}

fn entry(it: Occurrence, detail: Str) -> Text {
  "{it.phrase.text} [{it.phrase.code} rank {it.phrase.rank} word {it.start + 1}{detail}]"
}

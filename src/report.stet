// Codes a day's notes, and writes the report as CSV.
import csv
import ./coding
import ./ranking { Occurrence }
import ./search { Finder }
import ./sheet { Sheet }
import ./verdict { Verdict }

pub fn code_notes(finder: Finder, notes: [u8]) -> Text {
  var report = csv.Writer.for_programs(',', line_ending: :lf)
  report.write_row(["id", "code", "decided_by", "overruled", "cancelled"])
  var input = Sheet(notes, ["id", "note"])
  while input.next() is some(cells) {
    report.write_row(row(cells[0], coding.judge(finder, cells[1])))
  }

  report.take_text()
}

fn row(id: Str, decided: Verdict) -> List<Text> {
  // Billing reads the first two cells.
  claim result[0] == id and result[1] == (decided.code() else "")

  cancelled = describe(decided.cancelled)
  code = decided.code() else return [id, "", "", "", cancelled]
  [id, code, describe(decided.standing[..1]), describe(decided.standing[1..]), cancelled]
}

fn describe(occurrences: [Occurrence]) -> Text {
  occurrences
    .map(it => "{it.phrase.text} [{it.phrase.code} rank {it.phrase.rank} word {it.start + 1}]")
    .join("; ")
}

import ./phrase { Phrase }
import ./phrase_table

pub const all_optional = "exceptions,cleared_by,links"

// Reads the rows under a header that has the four required columns, and then any `more` headings.
pub fn read_rows(rows: Str, more: Str? = none) -> List<Phrase> {
  added = if more is some(headings) { ",{headings}" } else { "" }
  phrase_table.read("phrase,code,rank,negations{added}\n{rows}")
}

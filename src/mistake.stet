// Why an input file is refused.
import csv

// What's wrong with the file, and on which line, counted from 1.
pub data Mistake { line: Int, message: Text }

pub fn malformed(error: csv.ParseError) -> Mistake {
  hint = if error.kind is :wrong_cell_count {
    " (a cell that has a comma needs quotes)"
  } else {
    ""
  }

  Mistake { line: error.line, message: "{error.kind.message()}{hint}" }
}

// What a person sees in a cell. The invisible characters are those that a note ignores.
import unicode

spec fn is_invisible(c: Int) -> Bool { unicode.is_default_ignorable_spec(c) }

// The cell's visible characters, from the first that isn't a space to the last.
pub spec fn seen_in(cell: [u8]) -> List<u8> {
  shown = utf8_chars(cell).filter(c => not is_invisible(c))
  first = shown.find_where(c => not is_blank_char(c)) else return []
  last = shown.find_last_where(c => not is_blank_char(c)) else return []
  unicode.utf8_of_chars(shown[first..last + 1])
}

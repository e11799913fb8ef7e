// What a person sees in a cell. The invisible characters are those that a note ignores.
import unicode

spec fn is_invisible(c: Int) -> Bool { unicode.is_default_ignorable_spec(c) }

pub spec fn has_no_invisible(text: [u8]) -> Bool {
  every c in utf8_chars(text) { not is_invisible(c) }
}

pub spec fn shows_nothing(cells: [List<u8>]) -> Bool {
  every cell in cells {
    every c in utf8_chars(cell) { is_blank_char(c) or is_invisible(c) }
  }
}

// The cell's visible characters, from the first that isn't a space to the last.
pub spec fn seen_in(cell: [u8]) -> List<u8> {
  shown = utf8_chars(cell).filter(c => not is_invisible(c))
  first = shown.find_where(c => not is_blank_char(c)) else return []
  last = shown.find_last_where(c => not is_blank_char(c)) else return []
  unicode.utf8_of_chars(shown[first..last + 1])
}

pub fn are_blank(cells: [Text]) -> Bool {
  claim result == shows_nothing(cells.map(cell => cell.bytes))

  cells.all(cell => is_blank(cell))
}

// Unlike `Str.is_blank`, this knows all of the invisible characters, such as the soft hyphen.
pub fn is_blank(cell: Str) -> Bool {
  claim result == every c in utf8_chars(cell) { is_blank_char(c) or is_invisible(c) }

  prove cell.char_list() == cell.chars.remaining()
  cell.chars.all(c => c.is_space() or unicode.is_default_ignorable(c))
}

// Returns the cell without the spaces around it, and without any invisible character.
pub fn as_seen(cell: Str) -> Text {
  claim result.bytes == seen_in(cell) and has_no_invisible(result)

  // Nearly every cell takes this path, without which a large table loads a fifth slower.
  if cell.chars.all(c => c is '!'..='~') {
    prove cell.char_list() == cell.chars.remaining()
    prove every c in utf8_chars(cell) { '!' <= c <= '~' }
    prove utf8_chars(cell).filter(c => not is_invisible(c)) == utf8_chars(cell)
    return cell
  }

  shown = cell.char_list().filter(c => not unicode.is_default_ignorable(c))
  spec codes = utf8_chars(cell).filter(c => not is_invisible(c))
  prove shown.map(c => Int(u32(c))) == codes
  prove every i, c in shown { c.is_space() == is_blank_char(codes[i]) }
  first = shown.find_where(c => not c.is_space()) else return ""
  last = shown.find_last_where(c => not c.is_space()) else panic("the first is also a last")
  prove codes.find_where(c => not is_blank_char(c)) == first
  prove codes.find_last_where(c => not is_blank_char(c)) == last
  trimmed = Text.from_chars(shown[first..last + 1])
  proof unicode.utf8_round_trips_text(trimmed)
  trimmed
}

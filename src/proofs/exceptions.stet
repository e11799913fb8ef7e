// What a change to the table's exceptions can and can't do to a note.
part of coding

// The row `after` has all the exceptions of `before`, and maybe more, and is otherwise the same.
pub spec fn keeps_exceptions(before: Phrase, after: Phrase) -> Bool {
  after == Phrase { ..before, exceptions: after.exceptions }
    and every exception in before.exceptions { after.exceptions.has(exception) }
}

// Giving one row more exceptions cancels none of its places, and changes nothing for another row.
pub proof fn more_exceptions_lose_nothing(a: Finder, b: Finder, row: Size, text: Str) {
  require row < a.entries.size, a.entries.size == b.entries.size
  require keeps_exceptions(a.entries[row].phrase, b.entries[row].phrase)
  require every i in 0..a.entries.size {
    if i != row { a.entries[i].phrase == b.entries[i].phrase }
  }

  spec before = a.entries[row].phrase
  spec after = b.entries[row].phrase

  claim every it: Occurrence {
    if it.phrase == before and judge(a, text).standing.has(it) {
      judge(b, text).standing.has(Occurrence { ..it, phrase: after })
    }
  } by {
    still_stands(a, b, row, words.split(text), it)
  }

  claim every it: Occurrence {
    if it.phrase != before and it.phrase != after {
      judge(a, text).standing.has(it) == judge(b, text).standing.has(it)
    }
  } by {
    other_row_occurs(a, b, row, words.split(text), it)
    other_row_occurs(b, a, row, words.split(text), it)
  }
}

proof fn other_row_occurs(a: Finder, b: Finder, row: Size, note: [Word], it: Occurrence) {
  require row < a.entries.size, a.entries.size == b.entries.size
  require every i in 0..a.entries.size {
    if i != row { a.entries[i].phrase == b.entries[i].phrase }
  }

  claim if it.phrase != a.entries[row].phrase and occurs(a.entries, note, it) {
    occurs(b.entries, note, it)
  }
}

// A row's place is still found if the row gains exceptions, and isn't newly cancelled.
proof fn still_stands(a: Finder, b: Finder, row: Size, note: [Word], it: Occurrence) {
  require row < a.entries.size, row < b.entries.size
  require keeps_exceptions(a.entries[row].phrase, b.entries[row].phrase)

  spec moved = Occurrence { ..it, phrase: b.entries[row].phrase }

  claim if it.phrase == a.entries[row].phrase and occurs(a.entries, note, it) {
    occurs(b.entries, note, moved)
  }

  claim if it.phrase == a.entries[row].phrase and is_negated(note, moved) { is_negated(note, it) }
  claim every at: Int {
    if it.phrase == a.entries[row].phrase and clears_at(note, moved, at) { clears_at(note, it, at) }
  }
}

// What a change to one row of the table can and can't do to a note.
part of coding

// The two tables are the same, except perhaps for this row.
pub spec fn differ_only_at(a: Finder, b: Finder, row: Size) -> Bool {
  row < a.entries.size and a.entries.size == b.entries.size and every i in 0..a.entries.size {
    if i != row { a.entries[i].phrase == b.entries[i].phrase }
  }
}

// The row `after` may have more exceptions than `before`, and is otherwise the same.
pub spec fn only_gains_exceptions(before: Phrase, after: Phrase) -> Bool {
  keeps_exceptions(before, after) and after == Phrase { ..before, exceptions: after.exceptions }
}

// The row `after` may have more remarks and links than `before`, and is otherwise the same.
pub spec fn only_gains_remarks_or_links(before: Phrase, after: Phrase) -> Bool {
  keeps_remarks(before, after)
    and keeps_links(before, after)
    and after == Phrase { ..before, remarks: after.remarks, links: after.links }
}

// ## The promises

// However one row is changed, the other rows' phrases stand just where they did.
pub proof fn other_rows_are_unaffected(a: Finder, b: Finder, row: Size, text: Str) {
  require differ_only_at(a, b, row)

  claim every it: Occurrence {
    if it.phrase != a.entries[row].phrase and it.phrase != b.entries[row].phrase {
      judge(a, text).standing.has(it) == judge(b, text).standing.has(it)
    }
  } by {
    other_row_occurs(a, b, row, words.split(text), it)
    other_row_occurs(b, a, row, words.split(text), it)
  }
}

// Giving one row more exceptions cancels none of its places.
pub proof fn more_exceptions_lose_nothing(a: Finder, b: Finder, row: Size, text: Str) {
  require differ_only_at(a, b, row)
  require only_gains_exceptions(a.entries[row].phrase, b.entries[row].phrase)

  claim every it: Occurrence {
    if it.phrase == a.entries[row].phrase and judge(a, text).standing.has(it) {
      judge(b, text).standing.has(Occurrence { ..it, phrase: b.entries[row].phrase })
    }
  } by {
    // The phrase is still found there, and nothing new cancels it.
    own_row_occurs(a, b, row, words.split(text), it)
    still_stands(words.split(text), it, b.entries[row].phrase)
  }
}

// Giving one row more remarks or links makes none of its cancelled places stand.
pub proof fn more_remarks_revive_nothing(a: Finder, b: Finder, row: Size, text: Str) {
  require differ_only_at(a, b, row)
  require only_gains_remarks_or_links(a.entries[row].phrase, b.entries[row].phrase)

  claim every it: Occurrence {
    if it.phrase == a.entries[row].phrase and judge(a, text).cancelled_places().has(it) {
      moved = Occurrence { ..it, phrase: b.entries[row].phrase }
      judge(b, text).cancelled_places().has(moved) and not judge(b, text).standing.has(moved)
    }
  } by {
    own_row_occurs(a, b, row, words.split(text), it)
    still_cancelled(words.split(text), it, b.entries[row].phrase)
  }
}

// ## Why they hold

proof fn other_row_occurs(a: Finder, b: Finder, row: Size, note: [Word], it: Occurrence) {
  require differ_only_at(a, b, row)

  claim if it.phrase != a.entries[row].phrase and occurs(a.entries, note, it) {
    occurs(b.entries, note, it)
  }
}

// A row's lists make no difference to where its phrase is found.
proof fn own_row_occurs(a: Finder, b: Finder, row: Size, note: [Word], it: Occurrence) {
  require differ_only_at(a, b, row), a.entries[row].phrase.text == b.entries[row].phrase.text

  claim if it.phrase == a.entries[row].phrase and occurs(a.entries, note, it) {
    occurs(b.entries, note, Occurrence { ..it, phrase: b.entries[row].phrase })
  }
}

proof fn still_stands(note: [Word], it: Occurrence, after: Phrase) {
  spec gains = only_gains_exceptions(it.phrase, after)
  spec moved = Occurrence { ..it, phrase: after }

  claim if gains and is_negated(note, moved) { is_negated(note, it) }
  claim every at: Int {
    if gains and clears_at(note, moved, at) { clears_at(note, it, at) }
  }
}

proof fn still_cancelled(note: [Word], it: Occurrence, after: Phrase) {
  claim if only_gains_remarks_or_links(it.phrase, after) and is_cancelled(note, it) {
    is_cancelled(note, Occurrence { ..it, phrase: after })
  }
}

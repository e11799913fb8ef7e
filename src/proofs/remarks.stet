// What a change to the table's remarks and links can and can't do to a note.
part of coding

// The row `after` has all the remarks and links of `before`, and maybe more.
pub spec fn keeps_clearing(before: Phrase, after: Phrase) -> Bool {
  (every remark in before.remarks { after.remarks.has(remark) })
    and every link in before.links { after.links.has(link) }
}

// Giving one row more remarks or links makes none of its cancelled places stand, and changes
// nothing for another row.
pub proof fn more_remarks_revive_nothing(a: Finder, b: Finder, row: Size, text: Str) {
  require row < a.entries.size, a.entries.size == b.entries.size
  require only_gains_clearing(a.entries[row].phrase, b.entries[row].phrase)
  require every i in 0..a.entries.size {
    if i != row { a.entries[i].phrase == b.entries[i].phrase }
  }

  spec before = a.entries[row].phrase
  spec after = b.entries[row].phrase

  claim every it: Occurrence {
    if it.phrase == before and judge(a, text).cancelled_places().has(it) {
      moved = Occurrence { ..it, phrase: after }
      judge(b, text).cancelled_places().has(moved) and not judge(b, text).standing.has(moved)
    }
  } by {
    still_cancelled(a, b, row, words.split(text), it)
  }

  claim every it: Occurrence {
    if it.phrase != before and it.phrase != after {
      judge(a, text).standing.has(it) == judge(b, text).standing.has(it)
    }
  } by {
    other_row_occurs(a, b, row, words.split(text), it)
    other_row_occurs(b, a, row, words.split(text), it)
  }
}

pub spec fn only_gains_clearing(before: Phrase, after: Phrase) -> Bool {
  after == Phrase { ..before, remarks: after.remarks, links: after.links }
    and keeps_clearing(before, after)
}

// A row's place is still found if the row gains remarks or links, and is still cancelled if it was.
proof fn still_cancelled(a: Finder, b: Finder, row: Size, note: [Word], it: Occurrence) {
  require row < a.entries.size, row < b.entries.size
  require only_gains_clearing(a.entries[row].phrase, b.entries[row].phrase)

  spec moved = Occurrence { ..it, phrase: b.entries[row].phrase }

  claim if it.phrase == a.entries[row].phrase and occurs(a.entries, note, it) {
    occurs(b.entries, note, moved)
  }

  claim if it.phrase == a.entries[row].phrase and is_cancelled(note, it) {
    is_cancelled(note, moved)
  }
}

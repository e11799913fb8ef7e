// What a change to the table's exceptions can and can't do to a note.
part of coding

// The row `after` has all the exceptions of `before`, and maybe more, and is otherwise the same.
pub spec fn keeps_exceptions(before: Phrase, after: Phrase) -> Bool {
  after == Phrase { ..before, exceptions: after.exceptions }
    and every remark in before.exceptions.value { after.exceptions.value.has(remark) }
}

// Giving one row more exceptions cancels none of its places, and changes nothing for another row.
pub proof fn more_exceptions_lose_nothing(a: Finder, b: Finder, row: Size, text: Str) {
  require row < a.entries.size, a.entries.size == b.entries.size
  require keeps_exceptions(a.entries[row].phrase, b.entries[row].phrase)
  require every i in 0..a.entries.size {
    if i != row { a.entries[i].phrase == b.entries[i].phrase }
  }

  spec before = a.entries[row].phrase
  spec after = b.entries[row].phrase

  claim every it: Occurrence {
    if it.phrase == before and judge(a, text).standing.has(it) {
      judge(b, text).standing.has(Occurrence { ..it, phrase: after })
    }
  } by {
    still_stands(a, b, row, words.split(text), it)
  }

  claim every it: Occurrence {
    if it.phrase != before and it.phrase != after {
      judge(a, text).standing.has(it) == judge(b, text).standing.has(it)
    }
  } by {
    other_row_occurs(a, b, row, words.split(text), it)
    other_row_occurs(b, a, row, words.split(text), it)
  }
}

proof fn other_row_occurs(a: Finder, b: Finder, row: Size, note: [Word], it: Occurrence) {
  require row < a.entries.size, a.entries.size == b.entries.size
  require every i in 0..a.entries.size {
    if i != row { a.entries[i].phrase == b.entries[i].phrase }
  }

  claim if it.phrase != a.entries[row].phrase and occurs(a.entries, note, it) {
    occurs(b.entries, note, it)
  }
}

// A row's place is still found if the row gains exceptions, and isn't newly cancelled.
proof fn still_stands(a: Finder, b: Finder, row: Size, note: [Word], it: Occurrence) {
  require row < a.entries.size, row < b.entries.size
  require keeps_exceptions(a.entries[row].phrase, b.entries[row].phrase)

  spec moved = Occurrence { ..it, phrase: b.entries[row].phrase }

  claim if it.phrase == a.entries[row].phrase and occurs(a.entries, note, it) {
    occurs(b.entries, note, moved)
  }

  claim if it.phrase == a.entries[row].phrase and is_negated(note, moved) { is_negated(note, it) }
  claim every at: Int {
    if it.phrase == a.entries[row].phrase and clears_at(note, moved, at) { clears_at(note, it, at) }
  }
}

// The two tables differ only in the order of each row's exceptions, or in repeating some.
pub spec fn have_same_exceptions(a: Finder, b: Finder) -> Bool {
  a.entries.size == b.entries.size and every i in 0..a.entries.size {
    keeps_exceptions(a.entries[i].phrase, b.entries[i].phrase)
      and keeps_exceptions(b.entries[i].phrase, a.entries[i].phrase)
  }
}

// All that the report may show of an occurrence.
pub spec fn bare(it: Occurrence) -> Occurrence {
  Occurrence { ..it, phrase: Phrase { ..it.phrase, exceptions: Frozen.of([]) } }
}

// The order of a cell's exceptions changes neither which phrases are reported nor their order.
pub proof fn exception_order_is_ignored(a: Finder, b: Finder, text: Str) {
  require have_same_exceptions(a, b)
  claim judge(a, text).standing.map(it => bare(it)) == judge(b, text).standing.map(it => bare(it))
  claim judge(a, text).cancelled_places().map(it => bare(it))
    == judge(b, text).cancelled_places().map(it => bare(it))
  claim judge(a, text).code() == judge(b, text).code()

  is_reported_alike(a, b, text)
  is_reported_alike(b, a, text)
  is_strictly_ranked(a, text)
  is_strictly_ranked(b, text)  // Lists with the same members and no ties can only be equal.
  lists_agree(judge(a, text).standing, judge(b, text).standing)

  // It's the same for this list.
  lists_agree(judge(a, text).cancelled_places(), judge(b, text).cancelled_places())
}

// Each of `some_of` is in `all`, but for its exceptions.
spec fn is_within(some_of: [Occurrence], all: [Occurrence]) -> Bool {
  every it in some_of {
    any other in all { bare(other) == bare(it) }
  }
}

spec fn is_strict(all: [Occurrence]) -> Bool {
  every j in 0..all.size {
    every i in 0..j { ranking.precedes(all[i], all[j]) }
  }
}

proof fn is_reported_alike(a: Finder, b: Finder, text: Str) {
  require have_same_exceptions(a, b)
  claim is_within(judge(a, text).standing, judge(b, text).standing)
  claim is_within(judge(a, text).cancelled_places(), judge(b, text).cancelled_places())

  note = words.split(text)
  prove every it in judge(a, text).standing { judge(b, text).standing.has(twin(a, b, note, it)) }
  prove every it in judge(a, text).cancelled_places() {
    judge(b, text).cancelled_places().has(twin(a, b, note, it))
  }
}

// Returns the occurrence of the same row at the same place, in the other table.
spec fn twin(a: Finder, b: Finder, note: [Word], it: Occurrence) -> Occurrence {
  require have_same_exceptions(a, b), occurs(a.entries, note, it)
  claim bare(result) == bare(it) and occurs(b.entries, note, result)
  claim is_negated(note, result) == is_negated(note, it)
  claim every at: Int { clears_at(note, result, at) == clears_at(note, it, at) }
  claim is_cancelled(note, result) == is_cancelled(note, it)

  row = a.entries.find_where(entry => entry.phrase == it.phrase) else 0
  moved = Occurrence { ..it, phrase: b.entries[row].phrase }
  still_stands(a, b, row, note, it)
  still_stands(b, a, row, note, moved)
  moved
}

proof fn is_strictly_ranked(finder: Finder, text: Str) {
  claim is_strict(judge(finder, text).standing)
    and is_strict(judge(finder, text).cancelled_places())

  note = words.split(text)
  found = finder.find_all(note)
  strict_part(found, judge(finder, text).standing)

  // Both lists are parts of what was found.
  strict_part(found, judge(finder, text).cancelled_places())
}

proof fn strict_part(found: [Occurrence], listed: [Occurrence]) {
  require ranking.has_one_per_place(found), ranking.is_in_order(listed)
  require every it in listed { found.has(it) and listed.count_of(it) == 1 }
  claim is_strict(listed)

  prove every j in 0..listed.size {
    every i in 0..j { listed[i] != listed[j] }
  }
}

proof fn lists_agree(a: [Occurrence], b: [Occurrence]) {
  require is_strict(a), is_strict(b), is_within(a, b), is_within(b, a)
  claim a.map(it => bare(it)) == b.map(it => bare(it))
  decreases a.size

  if a.size > 0 {
    prove b.size > 0 and bare(a[0]) == bare(b[0])
    lists_agree(a[1..], b[1..])
  }
}

// The order of the table's rows, and of each cell's list, makes no difference to a note. The
// promises are `row_order_is_ignored` and `cell_order_is_ignored`, and the other lemmas serve them.
part of coding

// ## The promises

// Two tables that have the same rows, in any order, give a note the same code and the same report.
pub proof fn row_order_is_ignored(a: Finder, b: Finder, text: Str) {
  require is_permutation(a.phrases(), b.phrases())
  claim judge(a, text) == judge(b, text)

  note = words.split(text)
  same_rows_occur(a, b, note)
  same_rows_occur(b, a, note)
  has_one_verdict(note, a.find_all(note), b.find_all(note))
}

// The two tables differ only in the order of their rows and of each row's negations, exceptions,
// remarks and links, or in repeating some of those within a row.
pub spec fn have_same_cells(a: Finder, b: Finder) -> Bool { has_twins(a, b) and has_twins(b, a) }

// Each row of `a` is in `b`, with the same things in its cells.
pub spec fn has_twins(a: Finder, b: Finder) -> Bool {
  every entry in a.entries {
    any other in b.entries { are_twins(entry.phrase, other.phrase) }
  }
}

pub spec fn are_twins(a: Phrase, b: Phrase) -> Bool { keeps_cells(a, b) and keeps_cells(b, a) }

// The row `after` has the phrase, code and rank of `before`, and all that's in its four lists.
pub spec fn keeps_cells(before: Phrase, after: Phrase) -> Bool {
  after.text == before.text
    and after.code == before.code
    and after.rank == before.rank
    and keeps_negations(before, after)
    and keeps_exceptions(before, after)
    and keeps_remarks(before, after)
    and keeps_links(before, after)
}

// All that the report may show of an occurrence.
pub spec fn bare(it: Occurrence) -> Occurrence {
  phrase = Phrase { text: it.phrase.text, code: it.phrase.code, rank: it.phrase.rank }
  Occurrence { ..it, phrase }
}

// A cell's order doesn't change which phrases are reported, their order, or why they're cancelled.
pub proof fn cell_order_is_ignored(a: Finder, b: Finder, text: Str) {
  require have_same_cells(a, b)
  claim judge(a, text).standing.map(it => bare(it)) == judge(b, text).standing.map(it => bare(it))
  claim judge(a, text).cancelled_places().map(it => bare(it))
    == judge(b, text).cancelled_places().map(it => bare(it))
  claim judge(a, text).cancelled.map(it => it.reason)
    == judge(b, text).cancelled.map(it => it.reason)
  claim judge(a, text).code() == judge(b, text).code()

  is_reported_alike(a, b, text)
  is_reported_alike(b, a, text)
  is_strictly_ranked(a, text)
  is_strictly_ranked(b, text)  // Lists with the same members and no ties can only be equal.
  lists_agree(judge(a, text).standing, judge(b, text).standing)

  // It's the same for this list.
  lists_agree(judge(a, text).cancelled_places(), judge(b, text).cancelled_places())

  // No two phrases of a table cover the same words, so the entries at each position are twins.
  note = words.split(text)
  found = b.find_all(note)
  prove every i in 0..judge(a, text).cancelled.size {
    judge(a, text).cancelled[i].reason == judge(b, text).cancelled[i].reason
  } by {
    x = judge(a, text).cancelled[i]
    y = judge(b, text).cancelled[i]
    prove bare(x.place) == bare(y.place)
    prove occurs(a.entries, note, x.place) and occurs(b.entries, note, y.place)
    prove found.has(y.place) and found.has(twin(a, b, note, x.place))
  }
}

// ## Why the rows' order is ignored

proof fn same_rows_occur(a: Finder, b: Finder, note: [Word]) {
  require is_permutation(a.phrases(), b.phrases())
  claim every it: Occurrence {
    if occurs(a.entries, note, it) { occurs(b.entries, note, it) }
  }
}

// No two of the occurrences cover the same words, as is so for the phrases of one table.
spec fn has_one_per_place(all: [Occurrence]) -> Bool {
  every a in all {
    every b in all {
      if a.start == b.start and a.end == b.end { a == b }
    }
  }
}

// Not just the first place, but the whole order, is the same however the list was given.
proof fn has_one_order(a: List<Occurrence>, b: List<Occurrence>) {
  require is_permutation(a, b), has_one_per_place(a)
  claim ranking.ranked(a) == ranking.ranked(b)

  permutation_sorted(ranking.ranked(a), ranking.ranked(b), (x, y) => ranking.precedes(x, y))
}

// The order of the table's rows could only show in the order that phrases are found.
proof fn has_one_verdict(words: [Word], a: [Occurrence], b: [Occurrence]) {
  require is_permutation(a, b), has_one_per_place(a)
  require every each in a { each.start < each.end <= words.size }
  require every each in b { each.start < each.end <= words.size }

  claim verdict.decide(words, a) == verdict.decide(words, b)

  has_one_order(a, b)
}

// ## Why a cell's order is ignored

// Each of `some_of` is in `all`, but for what `bare` leaves out.
spec fn is_within(some_of: [Occurrence], all: [Occurrence]) -> Bool {
  every it in some_of {
    any other in all { bare(other) == bare(it) }
  }
}

spec fn is_strict(all: [Occurrence]) -> Bool {
  every j in 0..all.size {
    every i in 0..j { ranking.precedes(all[i], all[j]) }
  }
}

proof fn is_reported_alike(a: Finder, b: Finder, text: Str) {
  require have_same_cells(a, b)
  claim is_within(judge(a, text).standing, judge(b, text).standing)
  claim is_within(judge(a, text).cancelled_places(), judge(b, text).cancelled_places())

  note = words.split(text)
  prove every it in judge(a, text).standing { judge(b, text).standing.has(twin(a, b, note, it)) }
  prove every it in judge(a, text).cancelled_places() {
    judge(b, text).cancelled_places().has(twin(a, b, note, it))
  }
}

// Returns the occurrence of the same row at the same place, in the other table.
spec fn twin(a: Finder, b: Finder, note: [Word], it: Occurrence) -> Occurrence {
  require have_same_cells(a, b), occurs(a.entries, note, it)
  claim bare(result) == bare(it) and occurs(b.entries, note, result)
  claim is_negated(note, result) == is_negated(note, it)
  claim every at: Int { clears_at(note, result, at) == clears_at(note, it, at) }
  claim is_cancelled(note, result) == is_cancelled(note, it)

  row = b.entries.find_where(entry => are_twins(it.phrase, entry.phrase)) else 0
  moved = Occurrence { ..it, phrase: b.entries[row].phrase }
  is_judged_alike(note, it, moved)
  is_judged_alike(note, moved, it)
  moved
}

proof fn is_judged_alike(note: [Word], x: Occurrence, y: Occurrence) {
  require bare(x) == bare(y), are_twins(x.phrase, y.phrase)
  claim if is_negated(note, x) { is_negated(note, y) }
  claim every at: Int {
    if clears_at(note, x, at) { clears_at(note, y, at) }
  }
}

proof fn is_strictly_ranked(finder: Finder, text: Str) {
  claim is_strict(judge(finder, text).standing)
    and is_strict(judge(finder, text).cancelled_places())

  note = words.split(text)
  found = finder.find_all(note)
  strict_part(found, judge(finder, text).standing)

  // Both lists are parts of what was found.
  strict_part(found, judge(finder, text).cancelled_places())
}

proof fn strict_part(found: [Occurrence], listed: [Occurrence]) {
  require has_one_per_place(found), ranking.is_in_order(listed)
  require every it in listed { found.has(it) and listed.count_of(it) == 1 }
  claim is_strict(listed)

  prove every j in 0..listed.size {
    every i in 0..j { listed[i] != listed[j] }
  }
}

proof fn lists_agree(a: [Occurrence], b: [Occurrence]) {
  require is_strict(a), is_strict(b), is_within(a, b), is_within(b, a)
  claim a.map(it => bare(it)) == b.map(it => bare(it))
  decreases a.size

  if a.size > 0 {
    prove b.size > 0 and bare(a[0]) == bare(b[0])
    lists_agree(a[1..], b[1..])
  }
}

// What repeating a row of the table can't do to a note. In each lemma, the claim `have_same_cells`
// is what `cell_order_is_ignored` needs to show that every note is reported alike.
part of coding

// Pasting in copies of rows, anywhere, changes nothing. Nor does moving the rows of one phrase.
pub proof fn copies_are_ignored(a: Finder, a_rows: [Phrase], b: Finder, b_rows: [Phrase]) {
  require are_joined(a.phrases(), a_rows), are_joined(b.phrases(), b_rows)
  require every row in a_rows { b_rows.has(row) }
  require every row in b_rows { a_rows.has(row) }

  claim have_same_cells(a, b)

  finds_twins(a, a_rows, b, b_rows)
  finds_twins(b, b_rows, a, a_rows)  // The same goes the other way around.
}

// A table without repeats gives what its rows would if they weren't joined at all.
pub proof fn only_repeats_are_joined(joined: Finder, unjoined: Finder) {
  spec rows = unjoined.phrases()

  require search.have_no_repeat(rows), are_joined(joined.phrases(), rows)

  claim have_same_cells(joined, unjoined)

  prove are_joined(rows, rows)  // Each row is all that its phrase has to join.
  copies_are_ignored(joined, rows, unjoined, rows)
}

proof fn finds_twins(a: Finder, a_rows: [Phrase], b: Finder, b_rows: [Phrase]) {
  require are_joined(a.phrases(), a_rows), are_joined(b.phrases(), b_rows)
  require every row in a_rows { b_rows.has(row) }
  require every row in b_rows { a_rows.has(row) }

  claim has_twins(a, b)

  prove every i, entry in a.entries {
    any other in b.entries { are_twins(entry.phrase, other.phrase) }
  } by {
    prove a.phrases()[i] == entry.phrase and is_joined(entry.phrase, a_rows)
    prove any other in b.phrases() { key_for(other.text) == key_for(entry.phrase.text) }
    at = b.phrases().find_where(other => key_for(other.text) == key_for(entry.phrase.text)) else 0
    prove is_joined(entry.phrase, b_rows)
    joins_in_one_way(entry.phrase, b.entries[at].phrase, b_rows)
  }
}

proof fn joins_in_one_way(x: Phrase, y: Phrase, rows: [Phrase]) {
  require is_joined(x, rows), is_joined(y, rows), key_for(x.text) == key_for(y.text)
  claim keeps_cells(x, y)

  prove every it in x.negations { lists(x, :negation(it)) and lists(y, :negation(it)) }
  prove every it in x.exceptions { lists(x, :exception(it)) and lists(y, :exception(it)) }
  prove every it in x.remarks { lists(x, :remark(it)) and lists(y, :remark(it)) }
  prove every it in x.links { lists(x, :link(it)) and lists(y, :link(it)) }
}

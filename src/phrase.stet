// A row of the analysts' table, once it has been read.
import ./words { Word }

// Every word in the four lists is spelled as `words.split` spells it. The lists are frozen so that
// each place where a note has the phrase can share them, however long they are.
pub data Phrase {
  text: Text,
  code: Text,
  rank: Int,

  // Words such as "no", which cancel the phrase from earlier in its clause.
  negations: Words = Frozen.of([]),

  // Wordings such as "no access", which aren't about the phrase, and so can't cancel it.
  exceptions: Wordings = Frozen.of([]),

  // Wordings such as "not found", which cancel the phrase by following it.
  remarks: Wordings = Frozen.of([]),

  // Words such as "was", which may come between the phrase and a remark.
  links: Words = Frozen.of([]),
} where every remark in remarks { remark.size > 0 }

pub type Words = Frozen<List<Text>>
pub type Wordings = Frozen<List<List<Word>>>

// Each of these compares one list of two rows. `after` has all that `before` has, in any order, and
// maybe more.
pub spec fn keeps_negations(before: Phrase, after: Phrase) -> Bool {
  every negation in before.negations { after.negations.has(negation) }
}

pub spec fn keeps_exceptions(before: Phrase, after: Phrase) -> Bool {
  every exception in before.exceptions { after.exceptions.has(exception) }
}

pub spec fn keeps_remarks(before: Phrase, after: Phrase) -> Bool {
  every remark in before.remarks { after.remarks.has(remark) }
}

pub spec fn keeps_links(before: Phrase, after: Phrase) -> Bool {
  every link in before.links { after.links.has(link) }
}

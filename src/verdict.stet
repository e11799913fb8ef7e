// Puts the negation rule and the rank rule together, to decide a note's code.
import ./negation { Clauses, is_negated }
import ./ranking { Occurrence, beats }
import ./words { Word }

// What became of the phrases in a note. The first of `standing` decided its code, and overruled the
// rest. Both lists are in order of precedence.
pub data Verdict { standing: List<Occurrence>, cancelled: List<Occurrence> }

pub fn Verdict.code(self) -> Text? {
  if @standing.is_empty() { none } else { @standing[0].phrase.code }
}

// `found` has every place where the note has a phrase, in any order.
pub fn decide(words: [Word], found: [Occurrence]) -> Verdict {
  require every each in found { each.start < words.size }

  // The code is that of a phrase that was found, isn't negated, and isn't beaten by another such.
  claim if result.code() is some(code) {
    winner = result.standing[0]
    winner.phrase.code == code and found.has(winner) and not is_negated(words, winner)
  }

  claim every other in found {
    if not is_negated(words, other) {
      result.code() is not none and not beats(other, result.standing[0])
    }
  }

  // The ties that the spec leaves open are settled in one way too.
  claim every other in found {
    if not is_negated(words, other) { not ranking.precedes(other, result.standing[0]) }
  }

  // Nothing is lost, repeated or put in the wrong list.
  claim is_permutation(result.standing + result.cancelled, found)
  claim every each in result.standing { not is_negated(words, each) }
  claim every each in result.cancelled { is_negated(words, each) }

  // Each list is in order of precedence, all the way down.
  claim ranking.is_in_order(result.standing) and ranking.is_in_order(result.cancelled)
  claim result.standing == ranking.ranked(found.filter(each => not is_negated(words, each)))
  claim result.cancelled == ranking.ranked(found.filter(each => is_negated(words, each)))

  var clauses = Clauses(words), standing = List<Occurrence>(), cancelled = List<Occurrence>()
  for at, it in found {
    invariant standing == found[..at].filter(each => not is_negated(words, each))
    invariant cancelled == found[..at].filter(each => is_negated(words, each))

    if clauses.cancels(it) { cancelled.push(it) } else { standing.push(it) }
  }

  Verdict { standing: ranking.ranked(standing), cancelled: ranking.ranked(cancelled) }
}

// The order of the table's rows could only show in the order that phrases are found.
pub proof fn order_is_ignored(words: [Word], a: [Occurrence], b: [Occurrence]) {
  require is_permutation(a, b)
  require every each in a { each.start < words.size }
  require every each in b { each.start < words.size }

  claim decide(words, a).code() == decide(words, b).code()
}

// Nor does it change which phrases are reported, or their order.
pub proof fn has_one_verdict(words: [Word], a: [Occurrence], b: [Occurrence]) {
  require is_permutation(a, b), ranking.has_one_per_place(a)
  require every each in a { each.start < words.size }
  require every each in b { each.start < words.size }

  claim decide(words, a) == decide(words, b)

  ranking.has_one_order(
    a.filter(each => is_negated(words, each)),
    b.filter(each => is_negated(words, each)),
  )
  ranking.has_one_order(
    a.filter(each => not is_negated(words, each)),
    b.filter(each => not is_negated(words, each)),
  )
}

// Ruling something out, as in "no leak", neither gives a note a code nor takes its code away,
// however high that phrase ranks.
pub proof fn negated_phrase_changes_nothing(
  words: [Word],
  without: [Occurrence],
  with_it: [Occurrence],
  negated: Occurrence,
) {
  require with_it == without + [negated], is_negated(words, negated)
  require every each in without { each.start < words.size }

  claim decide(words, with_it).code() == decide(words, without).code()
}

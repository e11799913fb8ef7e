// Puts the negation rule, the clearing rule and the rank rule together, to decide a note's code.
import ./clearing { first_clears_at, is_cleared }
import ./negation { Clauses, is_negated }
import ./ranking { Occurrence, beats }
import ./words { Word }

// What became of the phrases in a note. The first of `standing` decided its code, and overruled the
// rest. Both lists are in order of precedence.
pub data Verdict { standing: List<Occurrence>, cancelled: List<Cancellation> }

pub data Cancellation { place: Occurrence, reason: Reason }

// `cleared` has the position of the remark's first word.
pub type Reason = negated | cleared(Size)

pub spec fn is_cancelled(words: [Word], it: Occurrence) -> Bool {
  is_negated(words, it) or is_cleared(words, it)
}

// A phrase that's both negated and cleared is reported as negated.
pub spec fn is_explained(words: [Word], it: Cancellation) -> Bool {
  match it.reason {
    :negated => is_negated(words, it.place)
    :cleared(at) => not is_negated(words, it.place) and first_clears_at(words, it.place, at)
  }
}

pub spec fn Verdict.cancelled_places(self) -> [Occurrence] { @cancelled.map(each => each.place) }

pub fn Verdict.code(self) -> Text? {
  if @standing.is_empty() { none } else { @standing[0].phrase.code }
}

// `found` has every place where the note has a phrase, in any order.
pub fn decide(words: [Word], take found: List<Occurrence>) -> Verdict {
  require every each in found { each.start < each.end <= words.size }

  spec given = old found

  // The code is that of a phrase that was found, isn't cancelled, and isn't beaten by another such.
  claim if result.code() is some(code) {
    winner = result.standing[0]
    winner.phrase.code == code and given.has(winner) and not is_cancelled(words, winner)
  }

  claim every other in given {
    if not is_cancelled(words, other) {
      result.code() is not none and not beats(other, result.standing[0])
    }
  }

  // Each phrase that was found is in just one list, the right one, in order of precedence.
  claim result.standing == ranking.ranked(given).filter(each => not is_cancelled(words, each))
  claim result.cancelled_places() == ranking.ranked(given).filter(each => is_cancelled(words, each))

  // Each cancelled phrase has its true reason.
  claim every each in result.cancelled { is_explained(words, each) }

  var clauses = Clauses(words), standing = List<Occurrence>(), cancelled = List<Cancellation>()
  for index, place in take ranking.ranked(found) {
    spec done = ranking.ranked(given)[..index]

    invariant standing == done.filter(each => not is_cancelled(words, each))
    invariant cancelled.map(each => each.place) == done.filter(each => is_cancelled(words, each))
    invariant every each in cancelled { is_explained(words, each) }

    if clauses.negates(place) {
      cancelled.push(Cancellation { place, reason: :negated })
    } else if clearing.find_remark(words, place) is some(at) {
      cancelled.push(Cancellation { place, reason: :cleared(at) })
    } else {
      standing.push(place)
    }
  }

  Verdict { standing, cancelled }
}

// Ruling something out, as in "no leak" or "leak fixed", neither gives a note a code nor takes its
// code away, however high that phrase ranks.
pub proof fn cancelled_phrase_changes_nothing(
  words: [Word],
  without: [Occurrence],
  with_it: [Occurrence],
  cancelled: Occurrence,
) {
  require with_it == without + [cancelled], is_cancelled(words, cancelled)
  require every each in with_it { each.start < each.end <= words.size }

  claim decide(words, with_it).code() == decide(words, without).code()
}

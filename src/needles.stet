// Finds every place where a text has one of a set of needles, including places that overlap.
//
// multi_search can do that itself, with `:overlapping`, but nothing is proved of that mode. So this
// asks it again and again for the leftmost and longest match, which is proved.
import extra/multi_search { Match, Searcher }

pub type Needles { pub readonly all: List<Text>, searcher: Searcher }
  claim are_usable(@all)
  claim compile(@all) is some(compiled) and identical(compiled, @searcher)

// The needles would take more memory than the searcher can address.
pub data TooLarge {}

// No needle is empty or repeated.
pub spec fn are_usable(all: [Text]) -> Bool {
  every i in 0..all.size {
    all[i].size > 0 and every j in 0..i { all[j] != all[i] }
  }
}

pub spec fn is_match(all: [Text], text: [u8], it: Match) -> Bool {
  0 <= it.index < all.size
    and appears_at(text, all[it.index], it.start)
    and it.end == it.start + all[it.index].size
}

// Matches are in order of their starts, and those that share a start go from the longest down.
pub spec fn comes_before(a: Match, b: Match) -> Bool {
  a.start < b.start or (a.start == b.start and a.end > b.end)
}

pub fn Needles.new(take all: List<Text>) -> Needles {
  proved require are_usable(all)
  claim if succeeds { result.all == old all }

  searcher = compile(all) else fail TooLarge {}
  Needles { all, searcher }
}

fn compile(all: [Text]) -> Searcher? {
  multi_search.compile(all.map(needle => needle.bytes), :longest, ignore_case: false)
}

pub fn Needles.find_all(self, text: [u8]) -> List<Match> {
  claim every it in result { is_match(@all, text, it) }
  claim every it: Match {
    if is_match(@all, text, it) { result.has(it) }
  }

  claim every j in 0..result.size {
    every i in 0..j { comes_before(result[i], result[j]) }
  }

  var found = List<Match>(), next = @find_from(text, 0)
  while next is some(current) {
    invariant if next is some(n) {
      is_match(@all, text, n) and every it in found { comes_before(it, n) }
    }

    invariant every it: Match {
      if is_match(@all, text, it) {
        found.has(it) or (next is some(n) and not comes_before(it, n))
      }
    }

    found.push(current)
    next = @find_after(text, current)
  }

  found
}

// Returns the first match that starts at `from` or later.
fn Needles.find_from(self, text: [u8], from: Int) -> Match? {
  require 0 <= from <= text.size
  claim if result is some(first) { is_match(@all, text, first) and first.start >= from }
  claim every it: Match {
    if is_match(@all, text, it) and it.start >= from {
      result is some(first) and not comes_before(it, first)
    }
  }

  found = @searcher.find(text, from)
  prove every i in 0..@all.size {
    every at in from..=text.size {
      if appears_at(text, @all[i], at) {
        found is some(first)
          and (first.start < at or (first.start == at and @all[i].size <= first.end - at))
      }
    }
  }

  found
}

// Returns the first match that comes after `previous`.
fn Needles.find_after(self, text: [u8], previous: Match) -> Match? {
  proved require is_match(@all, text, previous)
  claim if result is some(next) { is_match(@all, text, next) and comes_before(previous, next) }
  claim every it: Match {
    if is_match(@all, text, it) and comes_before(previous, it) {
      result is some(next) and not comes_before(it, next)
    }
  }

  // Without its last byte, the text can only have a shorter needle at the previous one's start.
  cut = text[..previous.end - 1]
  shorter = @find_from(cut, previous.start)

  // Cutting the text hides only the matches that end as late as the previous one.
  prove every it: Match {
    is_match(@all, cut, it) == (is_match(@all, text, it) and it.end < previous.end)
  }

  if shorter?.start == previous.start { shorter } else { @find_from(text, previous.start + 1) }
}

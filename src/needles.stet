// Finds every place where a text has one of a set of needles, including places that overlap.
//
// multi_search can do that itself, with `:overlapping`, but nothing is proved of that mode. So this
// asks it again and again for the leftmost and longest match, which is proved.
import extra/multi_search { Match, Searcher }

pub type Needles { searcher: Searcher }

// The needles would take more memory than the searcher can address.
pub data TooLarge {}

// No needle may be empty or repeated.
pub fn Needles.new(all: [Text]) -> Needles {
  Needles { searcher: compile(all) else fail TooLarge {} }
}

fn compile(all: [Text]) -> Searcher? {
  multi_search.compile(all.map(needle => needle.bytes), :longest, ignore_case: false)
}

// The matches are in order of their starts, and those that share a start go from the longest down.
pub fn Needles.find_all(self, text: [u8]) -> List<Match> {
  var found = List<Match>(), next = @searcher.find(text, 0)
  while next is some(current) {
    found.push(current)
    next = @find_after(text, current)
  }

  found
}

// Without its last byte, the text can only have a shorter needle at the previous one's start.
fn Needles.find_after(self, text: [u8], previous: Match) -> Match? {
  shorter = @searcher.find(text[..previous.end - 1], previous.start)
  if shorter?.start == previous.start { shorter } else { @searcher.find(text, previous.start + 1) }
}

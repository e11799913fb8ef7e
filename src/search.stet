// Finds every place where a note has a phrase, including places that overlap.
import extra/multi_search
import ./ranking { Occurrence, Phrase }
import ./words { Word }

// `entries` is in the order of the searcher's needles.
pub type Finder { entries: List<Entry>, searcher: multi_search.Searcher }
type Entry { phrase: Phrase, word_count: Size }

// The phrases would take more memory than the searcher can address.
pub data TooLarge {}

// Every phrase needs at least one word, and no two may have the same `key`.
pub fn Finder.new(take phrases: List<Phrase>) -> Finder {
  var entries = List<Entry>(), needles = List<Text>()
  for phrase in take phrases {
    phrase_words = words.split(phrase.text)
    needles.push(key(phrase_words))
    entries.push(Entry { phrase, word_count: phrase_words.size })
  }

  searcher = multi_search.compile(
    needles.map(needle => needle.bytes),
    :overlapping,
    ignore_case: false,
  ) else fail TooLarge {}
  Finder { entries, searcher }
}

pub fn Finder.find_all(self, note: [Word]) -> List<Occurrence> {
  spelling = spell(note)
  var found = List<Occurrence>()
  @searcher.each_end(spelling.text, (byte_end, index) => {
    entry = @entries[index]
    end = spelling.word_ends.partition_point(word_end => word_end <= byte_end)
    found.push(Occurrence { phrase: entry.phrase, start: end - entry.word_count, end })
  })

  found
}

// Two phrases match in just the same places if they have the same key.
pub fn key(phrase_words: [Word]) -> Text { spell(phrase_words).text }

// Words written out for the searcher, as in " dog loose | gate locked ". The spaces keep "est" from
// matching inside "west", and the bars keep "loose gate" from matching across two clauses.
// `word_ends` has the offset just past the space that follows each word.
type Spelling { text: Text, word_ends: List<Size> }

fn spell(all: [Word]) -> Spelling {
  var text = " ", word_ends = List<Size>()
  for at, word in all {
    if at > 0 and word.clause != all[at - 1].clause { text.add("| ") }
    text.add(word.text)
    text.push(' ')
    word_ends.push(text.size)
  }

  Spelling { text, word_ends }
}

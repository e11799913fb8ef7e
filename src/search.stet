// Finds every place where a note has a phrase, including places that overlap.
import ./needles { Needles }
import ./ranking { Occurrence, Phrase }
import ./spelling { spell }
import ./words { Word }

// `entries` is in the order of the needles.
pub type Finder { entries: List<Entry>, needles: Needles }
type Entry { phrase: Phrase, word_count: Size }

// Every phrase has at least one word, and no two have the same `key`.
pub spec fn is_usable(phrases: [Phrase]) -> Bool {
  every i in 0..phrases.size {
    words.split(phrases[i].text).size > 0
      and every j in 0..i { key_of(phrases[j]) != key_of(phrases[i]) }
  }
}

pub fn key_of(phrase: Phrase) -> Text { key(words.split(phrase.text)) }

pub fn Finder.new(take phrases: List<Phrase>) -> Finder {
  proved require is_usable(phrases)

  var entries = List<Entry>(), keys = List<Text>()
  for at, phrase in take phrases {
    invariant keys.size == at
      and every i in 0..at { keys[i] == key_of((old phrases)[i]) and keys[i].size > 0 }

    phrase_words = words.split(phrase.text)
    keys.push(key(phrase_words))
    entries.push(Entry { phrase, word_count: phrase_words.size })
  }

  Finder { entries, needles: Needles(keys) }
}

pub fn Finder.find_all(self, note: [Word]) -> List<Occurrence> {
  spelled = spell(note)
  @needles.find_all(spelled.text).map(found => {
    entry = @entries[found.index]
    start = spelled.word_starts.partition_point(word_start => word_start < found.start)
    Occurrence { phrase: entry.phrase, start, end: start + entry.word_count }
  })
}

// Two phrases match in just the same places if they have the same key.
pub fn key(phrase_words: [Word]) -> Text { spell(phrase_words).text }

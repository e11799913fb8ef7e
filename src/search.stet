// Finds every place where a note has a phrase, including places that overlap.
import extra/multi_search { Match }
import ./needles { Needles }
import ./phrase { Phrase }
import ./ranking { Occurrence }
import ./spelling { Spelling, is_at, spell, spells }
import ./words { Word, are_plain }

// `entries` is in the order of the needles.
pub type Finder { pub readonly entries: List<Entry>, needles: Needles }
  claim @needles.all.size == @entries.size
  claim every i, entry in @entries { entry.words.size > 0 and @needles.all[i] == entry.key.text }

// A row of the table, with its phrase's words.
pub type Entry { pub readonly phrase: Phrase, pub readonly words: List<Word>, key: Spelling }
  claim @words == words.split(@phrase.text)
  claim are_plain(@words) and spells(@key, @words)

fn Entry.new(take phrase: Phrase) -> Entry {
  claim result.phrase == old phrase and result.key.text == key_for(result.phrase.text)

  phrase_words = words.split(phrase.text)
  Entry { phrase, key: spell(phrase_words), words: phrase_words }
}

// Two phrases match in just the same places if they have the same key.
pub fn key_of(phrase: Phrase) -> Text {
  claim result == key_for(phrase.text)

  spell(words.split(phrase.text)).text
}

// The same for claims. It has a value for any text, even one that's too long to spell.
pub spec fn key_for(text: Text) -> Text {
  opaque
  is_spelled = words.split(text) returns _ and spell(words.split(text)) returns _
  if is_spelled { spell(words.split(text)).text } else { "" }
}

// No two of the phrases have the same key.
pub spec fn have_no_repeat(phrases: [Phrase]) -> Bool {
  every i in 0..phrases.size {
    every j in 0..i { key_for(phrases[j].text) != key_for(phrases[i].text) }
  }
}

// Every phrase has at least one word, and none is repeated.
pub spec fn is_usable(phrases: [Phrase]) -> Bool {
  have_no_repeat(phrases) and every phrase in phrases { words.split(phrase.text).size > 0 }
}

// What it means for a note to have one of a table's phrases.
pub spec fn occurs(entries: [Entry], note: [Word], it: Occurrence) -> Bool {
  any entry in entries { is_place_of(entry, note, it) }
}

pub spec fn is_place_of(entry: Entry, note: [Word], it: Occurrence) -> Bool {
  it.phrase == entry.phrase
    and is_at(entry.words, note, it.start)
    and it.end == it.start + entry.words.size
}

pub spec fn Finder.phrases(self) -> [Phrase] { @entries.map(entry => entry.phrase) }

pub fn Finder.new(take phrases: List<Phrase>) -> Finder {
  proved require is_usable(phrases)
  claim if succeeds { result.phrases() == old phrases }

  var entries = List<Entry>()
  for at, phrase in take phrases {
    invariant entries.size == at and every i, entry in entries {
      entry.phrase == (old phrases)[i]
        and entry.words.size > 0
        and entry.key.text == key_for(entry.phrase.text)
    }

    entries.push(Entry(phrase))
  }

  keys: List<Text> = entries.map(entry => copy entry.key.text)
  Finder { entries, needles: Needles(keys) }
}

pub fn Finder.find_all(self, note: [Word]) -> List<Occurrence> {
  proved require are_plain(note)

  // Every phrase in the note is found, at each of its places, and nothing else is.
  claim every it in result { occurs(@entries, note, it) and it.start < note.size }
  claim every it: Occurrence {
    if occurs(@entries, note, it) { result.has(it) }
  }

  claim every it: Occurrence { result.count_of(it) == Int(occurs(@entries, note, it)) }

  // Nothing is found twice, and no two phrases cover the same words.
  claim every j in 0..result.size {
    every i in 0..j {
      result[i].start != result[j].start or result[i].end != result[j].end
    }
  }

  spelled = spell(note)
  matches = @needles.find_all(spelled.text)
  found = matches.map(it => locate(@entries[it.index], note, spelled, it.start))
  prove every index, entry in @entries {
    every start in 0..note.size {
      if is_at(entry.words, note, start) {
        any it in found { it.start == start and is_place_of(entry, note, it) }
      }
    }
  } by {
    spelling.match_is_seen(entry.key, entry.words, spelled, note, start)
    offset = spelled.word_starts[start]
    wanted = Match { start: offset, end: offset + entry.key.text.size, index }

    // Where the words match, so do the bytes, and so the search has reported this match.
    prove needles.is_match(@needles.all, spelled.text, wanted)
    at = matches.find(wanted) else 0
    spelling.starts_rise(spelled, note)
    prove found[at].start == start and is_place_of(entry, note, found[at])
  }

  proof counted_once(found)
  found
}

proof fn counted_once(all: [Occurrence]) {
  require every j in 0..all.size {
    every i in 0..j { all[i] != all[j] }
  }

  claim every it: Occurrence { all.count_of(it) == Int(all.has(it)) }
}

// Turns the offset at which a phrase's key was found into the words that the phrase covers.
fn locate(entry: Entry, note: [Word], spelled: Spelling, offset: Int) -> Occurrence {
  proved require entry.words.size > 0, are_plain(note), spells(spelled, note)
  proved require appears_at(spelled.text, entry.key.text, offset)
  claim is_place_of(entry, note, result) and spelled.word_starts[result.start] == offset
  claim offset + entry.key.text.size == spelling.end_of(note, spelled.word_starts, result.end) + 1

  proof spelling.starts_rise(spelled, note)
  proof spelling.match_is_real(entry.key, entry.words, spelled, note, offset)
  start = spelled.word_starts.partition_point(word_start => word_start < offset)
  Occurrence { phrase: entry.phrase, start, end: start + entry.words.size }
}

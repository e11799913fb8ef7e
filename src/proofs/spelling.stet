// Why searching a spelled note for a spelled phrase finds just the places where their words match.
part of spelling

pub proof fn starts_rise(it: Spelling, all: [Word]) {
  require spells(it, all)
  claim every j in 0..all.size {
    every i in 0..j { it.word_starts[i] < it.word_starts[j] }
  }
}

// Returns the word that begins after the space at `offset`, which is among the first `count`.
spec fn word_after(it: Spelling, all: [Word], offset: Int, count: Int) -> Int {
  require spells(it, all), are_plain(all), 0 <= count <= all.size
  require 0 <= offset < end_of(all, it.word_starts, count), offset + 1 < it.text.size
  require it.text[offset] == ' ', it.text[offset + 1] != '|'
  claim 0 <= result < count and it.word_starts[result] == offset
  decreases count

  prove has_word(all, it.text, it.word_starts, count - 1)

  if offset < end_of(all, it.word_starts, count - 1) {
    word_after(it, all, offset, count - 1)
  } else {
    count - 1
  }
}

// If the bytes match from a word's start, so do the first `count` words.
proof fn words_match(
  key: Spelling,
  phrase: [Word],
  it: Spelling,
  note: [Word],
  start: Int,
  count: Int,
) {
  require spells(key, phrase), are_plain(phrase), spells(it, note), are_plain(note)
  require 0 <= start < note.size, appears_at(it.text, key.text, it.word_starts[start])
  require 1 <= count <= phrase.size
  claim is_at(phrase[..count], note, start)
  claim it.word_starts[start + count - 1] == it.word_starts[start] + key.word_starts[count - 1]
  decreases count

  i = count - 1
  prove has_word(phrase, key.text, key.word_starts, i)
  if i > 0 { words_match(key, phrase, it, note, start, i) }

  prove has_word(note, it.text, it.word_starts, start + i)
}

// If the words match, so do the bytes of the first `count` of them.
proof fn bytes_match(
  key: Spelling,
  phrase: [Word],
  it: Spelling,
  note: [Word],
  start: Int,
  count: Int,
) {
  require spells(key, phrase), spells(it, note), is_at(phrase, note, start)
  require 1 <= count <= phrase.size
  claim it.word_starts[start + count - 1] == it.word_starts[start] + key.word_starts[count - 1]
  claim every k in 0..=end_of(phrase, key.word_starts, count) {
    it.word_starts[start] + k < it.text.size
      and k < key.text.size
      and it.text[it.word_starts[start] + k] == key.text[k]
  }

  decreases count

  i = count - 1
  if i > 0 { bytes_match(key, phrase, it, note, start, i) }
}

pub proof fn match_is_real(key: Spelling, phrase: [Word], it: Spelling, note: [Word], offset: Int) {
  require spells(key, phrase), are_plain(phrase), phrase.size > 0, spells(it, note), are_plain(note)
  require appears_at(it.text, key.text, offset)
  claim any start in 0..note.size {
    it.word_starts[start] == offset
      and is_at(phrase, note, start)
      and end_of(note, it.word_starts, start + phrase.size) + 1 == offset + key.text.size
  }

  start = word_after(it, note, offset, note.size)
  words_match(key, phrase, it, note, start, phrase.size)
}

pub proof fn match_is_seen(key: Spelling, phrase: [Word], it: Spelling, note: [Word], start: Int) {
  require spells(key, phrase), phrase.size > 0, spells(it, note), is_at(phrase, note, start)
  claim appears_at(it.text, key.text, it.word_starts[start])

  bytes_match(key, phrase, it, note, start, phrase.size)
}

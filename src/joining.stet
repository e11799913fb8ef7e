// Joins the rows of the table that list the same phrase, so that they count as one row.
import ./mistake { Mistake }
import ./phrase { Phrase }
import ./search { have_no_repeat, key_for }
import ./words { Word }

// What a row may add to its phrase.
pub type Item = negation(Text) | exception(List<Word>) | remark(List<Word>) | link(Text)

pub spec fn lists(row: Phrase, item: Item) -> Bool {
  match item {
    :negation(word) => row.negations.has(word)
    :exception(piece) => row.exceptions.has(piece)
    :remark(piece) => row.remarks.has(piece)
    :link(word) => row.links.has(word)
  }
}

// One of the rows that have this key lists the item.
pub spec fn is_listed(rows: [Phrase], key: Text, item: Item) -> Bool {
  any row in rows { key_for(row.text) == key and lists(row, item) }
}

// Of the rows that have this key, `text` is the spelling that sorts first.
pub spec fn is_first_spelling(rows: [Phrase], key: Text, text: Text) -> Bool {
  (any row in rows { key_for(row.text) == key and row.text == text }) and every row in rows {
    if key_for(row.text) == key { text <= row.text }
  }
}

// The phrase has the code and rank of each of its rows, all that they list, and nothing else.
pub spec fn is_joined(phrase: Phrase, rows: [Phrase]) -> Bool {
  key = key_for(phrase.text)
  is_first_spelling(rows, key, phrase.text)
    and (every row in rows {
      if key_for(row.text) == key { row.code == phrase.code and row.rank == phrase.rank }
    })
    and every item: Item { lists(phrase, item) == is_listed(rows, key, item) }
}

// No row is dropped, and no phrase is made up.
pub spec fn are_joined(phrases: [Phrase], rows: [Phrase]) -> Bool {
  (every phrase in phrases { is_joined(phrase, rows) }) and every row in rows {
    any phrase in phrases { key_for(phrase.text) == key_for(row.text) }
  }
}

// No link of `a` is a negation of `b`.
pub spec fn has_no_negating_link(a: Phrase, b: Phrase) -> Bool {
  every link in a.links { not b.negations.has(link) }
}

// The two rows may be in one table.
pub spec fn agree(a: Phrase, b: Phrase) -> Bool {
  key_for(a.text) != key_for(b.text)
    or (a.code == b.code
      and a.rank == b.rank
      and has_no_negating_link(a, b)
      and has_no_negating_link(b, a))
}

pub type Joiner {
  // Every row that was added.
  pub readonly rows: ProofOnly<List<Phrase>> = proof_only([]),

  // The first row of each phrase so far, and where it is.
  firsts: List<Phrase> = [],
  place_by_key: Map<Text, Place> = Map(),

  // Only a phrase that's repeated pays for a pool, which is under its index in `firsts`.
  pools: Map<Size, Pool> = Map(),
}
  claim every a in @rows {
    every b in @rows { agree(a, b) }
  }
  claim every row in @rows { @place_by_key.has(key_for(row.text)) }
  claim every key, place in @place_by_key {
    place.index < @firsts.size and key_for(@firsts[place.index].text) == key
  }
  claim every index, first in @firsts {
    @rows.has(first)
      and @place_by_key.get(key_for(first.text)) is some(place)
      and place.index == index
  }
  claim every index, pool in @pools {
    index < @firsts.size and pool.is_of(@rows, key_for(@firsts[index].text))
  }
  claim every index, first in @firsts {
    @pools.has(index) or every row in @rows {
      if key_for(row.text) == key_for(first.text) { row == first }
    }
  }

data Place { line: Int, index: Size }

// All that the rows of one phrase have listed. With sets, joining a row takes no longer than
// reading it, and a copy adds nothing to try on each note.
data Pool {
  text: Text,
  negations: Set<Text> = Set(),
  exceptions: Set<List<Word>> = Set(),
  remarks: Set<List<Word>> = Set(),
  links: Set<Text> = Set(),
}

spec fn Pool.lists(self, item: Item) -> Bool {
  match item {
    :negation(word) => @negations.has(word)
    :exception(piece) => @exceptions.has(piece)
    :remark(piece) => @remarks.has(piece)
    :link(word) => @links.has(word)
  }
}

spec fn Pool.is_of(self, rows: [Phrase], key: Text) -> Bool {
  is_first_spelling(rows, key, @text)
    and every item: Item { @lists(item) == is_listed(rows, key, item) }
}

pub fn Joiner.new() -> Joiner {
  claim result.rows.is_empty()

  Joiner {}
}

pub fn Joiner.add(edit self, line: Int, take row: Phrase) {
  proved require has_no_negating_link(row, row)
  claim @rows == if succeeds { old @rows + [old row] } else { old @rows }

  // Agreeing is mutual, so neither the rows' order nor a copy of one can get the table refused.
  claim succeeds == every earlier in old @rows { agree(earlier, old row) }

  key = search.key_of(row)
  place = @place_by_key.get(key) else {
    @place_by_key[key] = Place { line, index: @firsts.size }
    @rows = proof_only(@rows + [row])
    @firsts.push(row)
    return
  }

  first = @firsts[place.index]
  if row.code != first.code or row.rank != first.rank {
    fail Mistake { line, message: "the phrase \"{row.text}\" is already on line {place.line}" }
  }

  edit pool = @pools.get_or_insert_by(place.index, () => Pool(first))
  if pool.find_clash(row) is some(word) {
    fail Mistake {
      line,
      message: "\"{word}\" is both a link and a negation of \"{row.text}\", first listed on line {place.line}",
    }
  }

  pool.add(row)
  @rows = proof_only(@rows + [row])
}

// Returns one row for each phrase, in the order that they were first listed.
pub fn Joiner.into_phrases(take self) -> List<Phrase> {
  spec given = old @rows

  claim are_joined(result, given) and have_no_repeat(result)
  claim every phrase in result { has_no_negating_link(phrase, phrase) }

  Joiner { firsts, pools, .. } = take self
  spec before = firsts
  prove have_no_repeat(before)
  prove every row in given {
    any first in before { key_for(first.text) == key_for(row.text) }
  }

  prove every i, first in before { pools.has(i) or is_joined(first, given) }
  var phrases = firsts
  for index, pool in pools {
    invariant phrases.size == before.size and every i, first in before {
      if pools.has(i) and not _rest.has(i) {
        key_for(phrases[i].text) == key_for(first.text) and is_joined(phrases[i], given)
      } else {
        phrases[i] == first
      }
    }

    phrases[index] = pool.joined(phrases[index])
  }

  prove every i, first in before { key_for(phrases[i].text) == key_for(first.text) }
  prove every phrase in phrases { is_joined(phrase, given) }
  prove every phrase in phrases { has_no_negating_link(phrase, phrase) } by {
    joins_no_negating_link(phrase, given)
  }

  phrases
}

fn Pool.new(first: Phrase) -> Pool {
  claim result.text == first.text
  claim every item: Item { result.lists(item) == lists(first, item) }

  var pool = Pool { text: first.text }
  pool.add(first)
  pool
}

fn Pool.add(edit self, row: Phrase) {
  claim @text == if row.text < old @text { row.text } else { old @text }
  claim every item: Item { @lists(item) == ((old self).lists(item) or lists(row, item)) }

  // The report shows this spelling, so it mustn't depend on which row came first.
  if row.text < @text { @text = row.text }
  @negations.extend(row.negations)
  @exceptions.extend(row.exceptions)
  @remarks.extend(row.remarks)
  @links.extend(row.links)
}

// Returns a word that's a link in the row and a negation in the pool, or the other way around.
fn Pool.find_clash(self, row: Phrase) -> Text? {
  claim if result is some(word) {
    (lists(row, :link(word)) and @lists(:negation(word)))
      or (lists(row, :negation(word)) and @lists(:link(word)))
  }

  claim if result is none {
    (every link in row.links { not @lists(:negation(link)) })
      and every negation in row.negations { not @lists(:link(negation)) }
  }

  row.links.first_where(link => @negations.has(link))
    else row.negations.first_where(negation => @links.has(negation))
}

fn Pool.joined(self, first: Phrase) -> Phrase {
  claim result.text == @text and result.code == first.code and result.rank == first.rank
  claim every item: Item { lists(result, item) == @lists(item) }

  Phrase {
    text: @text,
    code: first.code,
    rank: first.rank,
    negations: Frozen.of(@negations.keys()),
    exceptions: Frozen.of(@exceptions.keys()),
    remarks: Frozen.of(@remarks.keys()),
    links: Frozen.of(@links.keys()),
  }
}

proof fn joins_no_negating_link(phrase: Phrase, rows: [Phrase]) {
  require is_joined(phrase, rows),
    every a in rows {
      every b in rows { agree(a, b) }
    }

  claim has_no_negating_link(phrase, phrase)

  prove every link in phrase.links {
    lists(phrase, :link(link)) and not lists(phrase, :negation(link))
  }
}

// Joins the rows of the table that list the same phrase, so that they count as one row.
import ./ranking { Clearing, Phrase }
import ./search { key_of }
import ./sheet { Mistake }
import ./words { Word }

pub type Joiner {
  // The first row of each phrase so far, and where it is.
  firsts: List<Phrase> = [],
  place_by_key: Map<Text, Place> = Map(),

  // Only a phrase that's repeated pays for a pool, which is under its index in `firsts`.
  pools: Map<Size, Pool> = Map(),
}

data Place { line: Int, index: Size }

// All that the rows of one phrase have listed. With sets, joining a row takes no longer than
// reading it, and a copy adds nothing to try on each note.
data Pool {
  text: Text,
  negations: Set<Text> = Set(),
  exceptions: Set<List<Word>> = Set(),
  remarks: Set<List<Word>> = Set(),
  links: Set<Text> = Set(),
}

pub fn Joiner.new() -> Joiner { Joiner {} }

pub fn Joiner.add(edit self, line: Int, take row: Phrase) {
  key = key_of(row)
  place = @place_by_key.get(key) else {
    @place_by_key[key] = Place { line, index: @firsts.size }
    @firsts.push(row)
    return
  }

  first = @firsts[place.index]
  if row.code != first.code or row.rank != first.rank {
    fail Mistake { line, message: "the phrase \"{row.text}\" is already on line {place.line}" }
  }

  edit pool = @pools.get_or_insert_by(place.index, () => Pool(first))
  if pool.find_clash(row) is some(word) {
    fail Mistake {
      line,
      message: "\"{word}\" is both a link and a negation of \"{row.text}\", first listed on line {place.line}",
    }
  }

  pool.add(row)
}

// Returns one row for each phrase, in the order that they were first listed.
pub fn Joiner.into_phrases(take self) -> List<Phrase> {
  var phrases = take @firsts
  for index, pool in @pools { phrases[index] = pool.joined(phrases[index]) }
  phrases
}

fn Pool.new(first: Phrase) -> Pool {
  var pool = Pool { text: first.text }
  pool.add(first)
  pool
}

fn Pool.add(edit self, row: Phrase) {
  // The report shows this spelling, so it mustn't depend on which row came first.
  if row.text < @text { @text = row.text }
  @negations.extend(row.negations)
  @exceptions.extend(row.exceptions.value)
  @remarks.extend(row.cleared_by.value.remarks)
  @links.extend(row.cleared_by.value.links)
}

// Returns a word that's a link in the row and a negation in the pool, or the other way around.
fn Pool.find_clash(self, row: Phrase) -> Text? {
  row.cleared_by.value.links.first_where(link => @negations.has(link))
    else row.negations.first_where(negation => @links.has(negation))
}

fn Pool.joined(self, first: Phrase) -> Phrase {
  Phrase {
    text: @text,
    code: first.code,
    rank: first.rank,
    negations: @negations.keys(),
    exceptions: Frozen.of(@exceptions.keys()),
    cleared_by: Frozen.of(Clearing { remarks: @remarks.keys(), links: @links.keys() }),
  }
}

import random

fn occurrence(code: Str, rank: Int, start: Size, end: Size) -> Occurrence {
  Occurrence { phrase: Phrase { text: code, code, rank }, start, end }
}

// Expects `winner` to come first, whichever way round the two are given.
fn expect_wins(winner: Occurrence, loser: Occurrence) {
  expect ranked([winner, loser]) == [winner, loser]
  expect ranked([loser, winner]) == [winner, loser]
}

test "the higher rank wins, even if it's later and shorter" {
  expect_wins(occurrence("B", 2, 1, 2), occurrence("A", 1, 0, 3))
  expect_wins(occurrence("B", Int.max_value(), 1, 2), occurrence("A", Int.min_value(), 0, 3))
}

test "between equal ranks the earlier start wins, even if it ends later" {
  expect_wins(occurrence("B", 1, 0, 3), occurrence("A", 1, 1, 2))
  expect_wins(occurrence("B", 1, 0, 1), occurrence("A", 1, 1, 4))
}

test "between equal ranks and starts the longer phrase wins" {
  expect_wins(occurrence("B", 1, 0, 2), occurrence("A", 1, 0, 1))
}

test "the whole list is in order of precedence, however it's shuffled" (seed: u64) {
  in_order = [
    occurrence("F", 3, 5, 6),
    occurrence("E", 2, 0, 1),
    occurrence("D", 2, 1, 4),
    occurrence("C", 2, 1, 2),
    occurrence("B", 2, 2, 5),
    occurrence("A", -1, 0, 9),
  ]

  var rng = random.new(seed), shuffled = copy in_order[..]
  rng.shuffle(edit shuffled)
  expect ranked(shuffled) == in_order[..]
}

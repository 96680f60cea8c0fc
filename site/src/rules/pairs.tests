import ./helpers { Small, TeamSize, dealt, grid_of, square }

fn flagged(text: Str, gap: Int = 15) -> List<(Int, Int)> {
  find(grid_of(text), false, gap).map(pair => (pair.first, pair.second))
}

const friends = "- 3 3 3 / 4 - 2 6 / 3 3 - 3 / 3 5 3 -"

test "two who put each other on top are flagged, with both views" {
  [pair] = find(grid_of(friends), false, 20) else panic("there's one pair")
  expect (pair.first, pair.second) == (1, 3)

  // The third member comes closest, and their common ground is the first: 6 against 4, and 5
  // against 3.
  expect (points(pair.to_second.own), points(pair.to_second.other)) == (120, 100)
  expect (points(pair.to_first.own), points(pair.to_first.other)) == (125, 100)
}

test "the smaller of the two gaps has to reach the lecturer's threshold" {
  expect flagged(friends, gap: 20) == [(1, 3)]
  expect flagged(friends, gap: 21) == []
}

test "a favor that isn't returned is no pair" {
  expect flagged("- 3 3 3 / 4 - 2 6 / 3 3 - 3 / 3 3 3 -") == []
}

test "two strong members whom everyone rates highly aren't flagged" {
  expect flagged("- 5 2 2 / 5 - 2 2 / 5 5 - 2 / 5 5 2 -", gap: 1) == []
}

test "two weak members who rate everyone the same aren't flagged" {
  expect flagged("- 4 4 4 / 4 - 4 4 / 1 1 - 5 / 1 1 5 -").all(pair => pair != (0, 1))
}

test "a team of three can be checked only if self-ratings count" {
  trio = grid_of("3 5 1 / 5 3 1 / 3 3 3")
  expect not can_check(trio, false) and find(trio, false, 20).is_empty()
  expect can_check(trio, true) and find(trio, true, 20).size == 1
}

test "doubling one student's ratings changes no flag" (
  size: TeamSize,
  ratings: List<Small?>,
  rater: u8,
  counts_self: Bool,
) {
  var rows = dealt(size, ratings)
  before = find(square(rows), counts_self, 10)
  for edit rating in rows[Int(rater) % size] { rating = rating.map(it => it * 2) }
  expect find(square(rows), counts_self, 10) == before
}

test "a real pair doesn't make two fair raters look like one" {
  expect flagged("- 8 10 8 9 / 6 - 6 10 5 / 5 3 - 3 4 / 6 10 7 - 6 / 8 6 9 5 -") == [(1, 3)]
}

test "a form that's set aside is no witness" {
  // The last rater sides with the pair, until their form is set aside.
  ratings = grid_of("- 6 2 2 / 6 - 2 2 / 3 3 - 3 / 6 6 2 -")
  expect find(ratings, false, 15).is_empty()
  expect find(ratings.without(3), false, 15).map(pair => (pair.first, pair.second)) == [(0, 1)]
}

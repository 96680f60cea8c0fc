import ./helpers { Small, TeamSize, dealt, grid_of, square }

// The first rater marks the second down, and the rest see an even team.
const grudge = "- 1 4 4 / 3 - 3 3 / 3 3 - 3 / 3 3 3 -"

fn review_of(text: Str, swing: Gap = 3) -> Review {
  review(grid_of(text), 72, Policy {}, Sensitivity { swing })
}

test "each mark is worked out again with each rater removed" {
  found = review_of(grudge)
  expect found.outcomes.map(it => it.mark) == [72, 64, 76, 76]
  expect found.what_ifs[0].outcomes.map(it => it.mark) == [72, 72, 72, 72]
  expect found.spread(1) == (60.5, 72)
}

test "a rater's removal is filled in like a missing form, and leaves their own mark alone" {
  found = review(grid_of("- 10 2 / 9 - 2 / 9 10 -"), 50, Policy {}, Sensitivity {})
  expect found.what_ifs[0].outcomes.map(it => it.mark) == [57.3, 56.8, 36]
  expect found.flag_count() == 0
}

test "a rater who moves a mark as far as the threshold is driving the result" {
  expect review_of(grudge, swing: 8).drivers == [Driver { rater: 0, member: 1, mark_without: 72 }]
  expect review_of(grudge, swing: 9).drivers == []
}

test "a form that isn't counted can't be removed" {
  ratings = grid_of("- 1 4 4 / - - - - / 3 3 - 3 / 3 3 3 -").without(3)
  expect review(ratings, 72, Policy {}, Sensitivity {}).what_ifs.map(it => it.rater) == [0, 2]
}

test "a team that agrees about a free rider raises no flag" {
  expect review_of("- 4 4 1 / 4 - 4 1 / 4 4 - 1 / 4 4 4 -").flag_count() == 0
}

test "fair raters aren't blamed for diluting an unfair one" {
  found = review_of(grudge, swing: 3)
  expect found.what_ifs[2].outcomes[1].mark == 60.5
  expect found.drivers.map(it => it.rater) == [0]
}

test "a rater who shields a free rider is driving the result too" {
  found = review_of("- 4 4 1 / 4 - 4 1 / 4 4 - 7 / 4 4 4 -")
  expect found.drivers == [Driver { rater: 2, member: 3, mark_without: 57 }]
}

test "the only rater in a team is driving all of it" {
  expect review_of("- 6 3 3 / - - - - / - - - - / - - - -").drivers
    == [Driver { rater: 0, member: 1, mark_without: 72 }]
}

test "no mark swings without someone being flagged for it" (
  size: TeamSize,
  ratings: List<Small?>,
  team_mark: Mark,
  max_loss: Small,
  has_whole_marks: Bool,
) {
  policy = Policy { max_loss, has_whole_marks }
  found = review(square(dealt(size, ratings)), team_mark, policy, Sensitivity { swing: 2 })
  has_swing = found.what_ifs.any(what_if => {
    List
      .filled_by(size, member => what_if.outcomes[member].mark - found.outcomes[member].mark)
      .any(move => move.abs() >= 2)
  })

  expect has_swing == not found.drivers.is_empty()
}

test "a rater whose pull is hidden by a limit doesn't hide another's" {
  ratings = square(dealt(4, [0, 1, none]))
  found = review(ratings, 12.6, Policy { max_loss: 0 }, Sensitivity { swing: 2 })
  expect not found.drivers.is_empty()
}

part of review

// Both are one team's outcomes, in which a mark can only differ if its contribution does.
spec fn are_comparable(outcomes: [Outcome], without: [Outcome]) -> Bool {
  without.size == outcomes.size and every member in 0..outcomes.size {
    distance(outcomes, without, member) > 0 or without[member].mark == outcomes[member].mark
  }
}

proof fn marks_move_with_contributions(one: Grid, other: Grid, team_mark: Mark, policy: Policy) {
  require one.forms.size == other.forms.size
  claim are_comparable(
    marks.outcomes(one, team_mark, policy),
    marks.outcomes(other, team_mark, policy),
  )
}

// The lecturer never gets an all clear while any one form moves any mark as far as her threshold.
pub proof fn no_swing_goes_unflagged(
  ratings: Grid,
  rater: Size,
  member: Size,
  team_mark: Mark,
  policy: Policy,
  sensitivity: Sensitivity,
) {
  require rater < ratings.forms.size

  spec found = review(ratings, team_mark, policy, sensitivity)
  spec without = marks.outcomes(ratings.without(rater), team_mark, policy)

  require swings(found.outcomes, without, member, sensitivity.swing)

  claim found.flag_count() > 0

  if not ratings.status(rater, policy.counts_self).is_counted() {
    grid.uncounted_form_gives_nothing(ratings, rater, policy.counts_self)

    // So only a form that counts can swing a mark, and each of those has been tried.
    prove without == found.outcomes
  }

  someone_drives(found.outcomes, found.what_ifs, member, sensitivity.swing)
  prove found.pairs.size > 0 or found.unpaired_drivers().has(found.drivers[0])
}

proof fn someone_drives(outcomes: [Outcome], what_ifs: [WhatIf], member: Size, swing: Gap) {
  require any it in what_ifs { swings(outcomes, it.outcomes, member, swing) }
  claim any it in what_ifs { drives(outcomes, what_ifs, it, member, swing) }

  at = strongest(outcomes, what_ifs, member, swing, what_ifs.size - 1)
  prove drives(outcomes, what_ifs, what_ifs[at], member, swing)
}

// Returns the position, up to `last`, of the rater with the most pull on the member.
spec fn strongest(
  outcomes: [Outcome],
  what_ifs: [WhatIf],
  member: Size,
  swing: Gap,
  last: Int,
) -> Int {
  require 0 <= last < what_ifs.size
  claim 0 <= result <= last and every at in 0..=last {
    strength(outcomes, what_ifs[at], member, swing)
      <= strength(outcomes, what_ifs[result], member, swing)
  }

  if last == 0 { return 0 }
  best = strongest(outcomes, what_ifs, member, swing, last - 1)
  is_stronger = strength(outcomes, what_ifs[last], member, swing)
    > strength(outcomes, what_ifs[best], member, swing)
  if is_stronger { last } else { best }
}

spec fn strength(outcomes: [Outcome], what_if: WhatIf, member: Size, swing: Gap) -> Int {
  if swings(outcomes, what_if.outcomes, member, swing) {
    distance(outcomes, what_if.outcomes, member)
  } else {
    -1
  }
}

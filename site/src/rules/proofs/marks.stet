part of marks

proof fn standings_follow_the_method(ratings: Grid, counts_self: Bool) {
  claim standings(filling.filled(ratings.shares(counts_self), counts_self))
    == method.contributions(ratings, counts_self)

  filling.follows_the_method(ratings, counts_self)
}

// If every form is complete and in use, filling changes nothing, even by rounding. Each
// contribution is from the average of the shares as they were given.
pub proof fn complete_forms_are_used_as_given(ratings: Grid, team_mark: Mark, policy: Policy) {
  spec members = range_list(0, ratings.forms.size)

  require every rater in members { method.is_complete(ratings, rater, policy.counts_self) }

  spec as_given = method.leveled(
    members.map(member => method.average(method.received(ratings, member, policy.counts_self)))
  )
  claim every member, outcome in outcomes(ratings, team_mark, policy) {
    method.rounds_to(as_given[member], outcome.contribution?.units)
  }

  counts_self = policy.counts_self
  prove every rater in members {
    method.filled(ratings, rater, counts_self) == method.shares(ratings, rater, counts_self)
  } by {
    grid.complete_form_needs_no_filling(ratings, rater, counts_self)
  }

  prove every member in members {
    method.received_once_filled(ratings, member, counts_self)
      == method.received(ratings, member, counts_self)
  }

  prove method.contributions(ratings, counts_self) == as_given
}

// Multiplying all of one student's ratings by a whole number, such as two, changes nobody's mark.
pub proof fn scaling_a_form_changes_nothing(
  before: Grid,
  after: Grid,
  rater: Size,
  factor: Int,
  team_mark: Mark,
  policy: Policy,
) {
  require factor > 0 and is_one_form_scaled(before, after, rater, factor)
  claim outcomes(after, team_mark, policy) == outcomes(before, team_mark, policy)

  counts_self = policy.counts_self
  prove every other in 0..before.forms.size {
    after.shares_from(other, counts_self) == before.shares_from(other, counts_self)
  } by {
    grid.scale_is_ignored(
      before,
      after,
      other,
      if other == rater { factor } else { 1 },
      counts_self,
    )
  }
}

spec fn is_one_form_scaled(before: Grid, after: Grid, rater: Size, factor: Int) -> Bool {
  after.forms.size == before.forms.size and every other in 0..before.forms.size {
    if other == rater {
      grid.is_scaled(before.forms[other], after.forms[other], factor)
    } else {
      after.forms[other] == before.forms[other]
    }
  }
}

// If nobody tells their teammates apart, everyone gets exactly the team mark. Each rater may have a
// level of their own, and any form or rating may be missing.
pub proof fn equal_ratings_give_the_team_mark(
  ratings: Grid,
  levels: [grid.Rating],
  team_mark: Mark,
  policy: Policy,
) {
  require levels.size == ratings.forms.size
  require every rater, form in ratings.forms { grid.is_flat(form, levels[rater]) }
  claim every outcome in outcomes(ratings, team_mark, policy) { outcome.mark == team_mark }

  shares = ratings.shares(policy.counts_self)
  prove every rater in 0..shares.size { footing.are_all(shares[rater], even) } by {
    grid.flat_form_is_even(ratings, rater, levels[rater], policy.counts_self)
  }

  filling.even_shares_stay_even(shares, policy.counts_self)
  forms = filling.filled(shares, policy.counts_self)
  filling.even_shares_average_even(forms)
  footing.equal_amounts_are_even(filling.averages(forms), even)
}

// Of two teammates, the one with the greater contribution never gets the lower mark.
pub proof fn more_never_earns_less(
  less: Contribution,
  more: Contribution,
  team_mark: Mark,
  policy: Policy,
) {
  require less <= more
  claim award(team_mark, less, policy).mark <= award(team_mark, more, policy).mark
}

// Whole marks changes no contribution. If the team mark is whole, each mark is the one from before,
// rounded to the nearest whole number with a half going up.
pub proof fn whole_marks_are_the_others_rounded(ratings: Grid, team_mark: Mark, policy: Policy) {
  spec off = outcomes(ratings, team_mark, Policy { ..policy, has_whole_marks: false })
  spec on = outcomes(ratings, team_mark, Policy { ..policy, has_whole_marks: true })
  claim every member, it in on { it.contribution == off[member].contribution }
  claim every member, it in on {
    if team_mark.units % 10 == 0 {
      it.mark.units % 10 == 0 and -5 < it.mark.units - off[member].mark.units <= 5
    }
  }
}

// A student whom every form rates at least as highly as a teammate never gets the lower mark.
pub proof fn better_ratings_never_earn_less(
  ratings: Grid,
  worse: Size,
  better: Size,
  team_mark: Mark,
  policy: Policy,
) {
  require worse < ratings.forms.size and better < ratings.forms.size
  require every rater in 0..ratings.forms.size {
    footing.is_at_most(
      method.rating(ratings, rater, worse, policy.counts_self),
      method.rating(ratings, rater, better, policy.counts_self),
    )
  }

  spec found = outcomes(ratings, team_mark, policy)
  claim found[worse].mark <= found[better].mark

  shares = ratings.shares(policy.counts_self)
  prove every rater in 0..shares.size {
    footing.is_at_most(shares[rater][worse], shares[rater][better])
  } by {
    grid.order_is_kept(ratings, rater, worse, better, policy.counts_self)
  }

  filling.order_is_kept(shares, worse, better, policy.counts_self)
  averages = filling.averages(filling.filled(shares, policy.counts_self))
  if averages[worse] is not none { footing.order_is_kept(averages, worse, better) }
}

// Whichever forms are missing, the ratings never lift the whole team or lower it: of those who were
// rated, someone gets at least the team mark, and someone gets at most that.
pub proof fn the_whole_team_never_moves(ratings: Grid, team_mark: Mark, policy: Policy) {
  spec found = outcomes(ratings, team_mark, policy)

  require any it in found { it.contribution is not none }

  claim any it in found { it.contribution is not none and it.mark >= team_mark }
  claim any it in found { it.contribution is not none and it.mark <= team_mark }

  forms = filling.filled(ratings.shares(policy.counts_self), policy.counts_self)
  averages = filling.averages(forms)
  stood = standings(forms)
  prove stood == footing.shares(averages)
  prove every member, standing in stood { found[member] == outcome(standing, team_mark, policy) }
  footing.shares_surround_even(averages)
}

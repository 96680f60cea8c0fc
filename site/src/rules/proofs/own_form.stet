part of marks

// If self-ratings are off and a student's teammates all have complete forms in use, it doesn't
// matter what's on the student's own form, or whether it's there or in use. Only rounding can move
// their contribution, and by a tenth of a point at most.
pub proof fn own_form_earns_nothing(
  one: Grid,
  other: Grid,
  student: Size,
  team_mark: Mark,
  policy: Policy,
) {
  require not policy.counts_self and student < one.forms.size == other.forms.size
  require every rater, form in one.forms {
    rater == student or (other.forms[rater] == form and method.is_complete(one, rater, false))
  }

  spec first = outcomes(one, team_mark, policy)[student].contribution
  spec second = outcomes(other, team_mark, policy)[student].contribution
  claim (first is none) == (second is none)
  claim ((first?.units else 0) - (second?.units else 0)).abs() <= 1

  (before, after) = (one.shares(false), other.shares(false))
  prove every rater in 0..before.size { before[rater][student] == after[rater][student] }
  filling.average_is_from_its_column(before, after, student)
  stands_at_average_share(one, student)
  stands_at_average_share(other, student)
}

// However a student's form is filled, it hands out as much as a complete one. So the team's
// averages come to 100% already, and scaling them only makes up for rounding.
proof fn stands_at_average_share(ratings: Grid, student: Size) {
  require student < ratings.forms.size
  require every rater in 0..ratings.forms.size {
    rater == student or method.is_complete(ratings, rater, false)
  }

  spec shares = ratings.shares(false)
  spec usual = filling.averages(shares)[student]
  spec standing = standings(filling.filled(shares, false))[student]
  claim (standing is none) == (usual is none)
  claim 0 <= (standing else 0) - (usual else 0) <= 1000

  forms = filling.filled(shares, false)
  prove every rater in 0..shares.size {
    footing.is_leveled(shares[rater], footing.max_members)
  } by {
    grid.form_is_leveled(ratings, rater, false)
  }

  if shares.size < 3 {
    prove every rater in 0..shares.size { shares[rater].all(share => share is none) } by {
      grid.team_of_two_has_no_shares(ratings, rater)
    }

    filling.nothing_is_made_from_nothing(shares, false)
    return
  }

  prove every rater in 0..shares.size {
    rater == student or footing.is_blank_only_at(shares[rater], rater)
  } by {
    if rater != student { grid.complete_form_has_every_share(ratings, rater, false) }
  }

  filling.one_form_is_made_whole(shares, student)
  filling.average_is_from_its_column(shares, forms, student)
  filling.whole_forms_average_even(forms)
  footing.leveling_again_changes_little(filling.averages(forms), student)
}

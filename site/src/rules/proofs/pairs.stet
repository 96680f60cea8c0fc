part of pairs

// A student who rates everyone the same is never said to favor anyone.
pub proof fn a_flat_form_is_never_flagged(
  ratings: Grid,
  rater: Size,
  level: grid.Rating,
  counts_self: Bool,
  gap: Int,
) {
  require rater < ratings.forms.size and grid.is_flat(ratings.forms[rater], level)
  claim every pair in find(ratings, counts_self, gap) { not pair.has(rater) }

  prove every member in 0..ratings.forms.size {
    favor(ratings, rater, member, counts_self, gap) is none
  } by {
    a_flat_form_favors_nobody(ratings, rater, member, level, counts_self)
  }
}

proof fn a_flat_form_favors_nobody(
  ratings: Grid,
  rater: Size,
  member: Size,
  level: grid.Rating,
  counts_self: Bool,
) {
  require rater < ratings.forms.size and member < ratings.forms.size
  require grid.is_flat(ratings.forms[rater], level)
  claim (view_of(ratings, rater, member, counts_self, :own) else even) == even

  shares = List.filled_by(
    ratings.size(),
    witness => share_beside(ratings, rater, member, witness, counts_self, :own),
  )
  prove every witness in 0..shares.size { (shares[witness] else even) == even } by {
    footing.equal_amounts_are_even(
      common_ground(ratings, rater, witness, counts_self, :own),
      level.units,
    )
  }

  footing.equal_amounts_are_even(shares, even)
}

// If the raters agree about each member, no pair is flagged, however unequal the team is.
pub proof fn agreement_is_never_flagged(
  ratings: Grid,
  agreed: [grid.Rating],
  counts_self: Bool,
  gap: Int,
) {
  require gap > 0 and all_agree(ratings, agreed)
  claim find(ratings, counts_self, gap).is_empty()

  pairs = find(ratings, counts_self, gap)
  if pairs.size > 0 {
    agreeing_views_match(ratings, agreed, pairs[0].first, pairs[0].second, counts_self)
  }
}

spec fn all_agree(ratings: Grid, agreed: [grid.Rating]) -> Bool {
  agreed.size == ratings.forms.size and every form in ratings.forms {
    every member, rating in form.ratings { rating is none or rating == agreed[member] }
  }
}

proof fn agreeing_views_match(
  ratings: Grid,
  agreed: [grid.Rating],
  rater: Size,
  member: Size,
  counts_self: Bool,
) {
  require all_agree(ratings, agreed) and rater < ratings.forms.size and member < ratings.forms.size
  claim view_of(ratings, rater, member, counts_self, :own)
    == view_of(ratings, rater, member, counts_self, :others)

  prove every witness in 0..ratings.forms.size {
    share_beside(ratings, rater, member, witness, counts_self, :own)
      == share_beside(ratings, rater, member, witness, counts_self, :others)
  } by {
    prove common_ground(ratings, rater, witness, counts_self, :own)
      == common_ground(ratings, rater, witness, counts_self, :others)
  }
}

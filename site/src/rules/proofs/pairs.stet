part of pairs

// A student who rates everyone the same is never said to favor anyone.
pub proof fn a_flat_form_is_never_flagged(
  ratings: Grid,
  rater: Size,
  level: grid.Rating,
  counts_self: Bool,
  gap: Int,
) {
  require rater < ratings.forms.size and grid.is_flat(ratings.forms[rater], level)
  claim every pair in find(ratings, counts_self, gap) { not pair.has(rater) }

  prove every witness in 0..ratings.forms.size {
    footing.are_all(footing.shares(common_ground(ratings, rater, witness, counts_self, :own)), even)
  } by {
    footing.equal_amounts_are_even(
      common_ground(ratings, rater, witness, counts_self, :own),
      level.units,
    )
  }
}

// If the raters agree about each member, no pair is flagged, however unequal the team is.
pub proof fn agreement_is_never_flagged(
  ratings: Grid,
  agreed: [grid.Rating],
  counts_self: Bool,
  gap: Int,
) {
  require gap > 0 and all_agree(ratings, agreed)
  claim find(ratings, counts_self, gap).is_empty()

  if find(ratings, counts_self, gap).first() is some(pair) {
    prove every witness in 0..ratings.forms.size {
      common_ground(ratings, pair.first, witness, counts_self, :own)
        == common_ground(ratings, pair.first, witness, counts_self, :other)
    }
  }
}

spec fn all_agree(ratings: Grid, agreed: [grid.Rating]) -> Bool {
  agreed.size == ratings.forms.size and every form in ratings.forms {
    every member, rating in form.ratings { rating is none or rating == agreed[member] }
  }
}

part of filling

pub proof fn follows_the_method(ratings: Grid, counts_self: Bool) {
  spec forms = filled(ratings.shares(counts_self), counts_self)
  claim every member in 0..forms.size {
    averages(forms)[member]
      == method.average(method.received_once_filled(ratings, member, counts_self))
  }

  shares = ratings.shares(counts_self)
  prove every member in 0..shares.size {
    received(shares, member) == method.received(ratings, member, counts_self)
  }

  prove every rater in 0..shares.size {
    stand_ins(averages(shares), rater, counts_self)
      == method.all_blanks(ratings, rater, counts_self)
  }

  prove every rater in 0..shares.size { forms[rater] == method.filled(ratings, rater, counts_self) }
  prove every member in 0..shares.size {
    received(forms, member) == method.received_once_filled(ratings, member, counts_self)
  }
}

// Nobody has a share from themselves, unless self-ratings count.
pub spec fn are_shares(shares: [List<Amount?>], counts_self: Bool) -> Bool {
  is_square(shares) and (counts_self or every rater, row in shares { row[rater] is none })
}

// Whoever has a share on a form has a stand-in too.
spec fn is_covered(shares: [Amount?], blanks: [Amount?]) -> Bool {
  shares.size == blanks.size <= max_members
    and every member, share in shares { share is none or blanks[member] is not none }
}

proof fn stand_ins_cover(shares: [List<Amount?>], rater: Size, counts_self: Bool) {
  require are_shares(shares, counts_self) and rater < shares.size
  claim is_covered(shares[rater], stand_ins(averages(shares), rater, counts_self))

  prove every member in 0..shares.size { received(shares, member)[rater] == shares[rater][member] }
}

// What each cell of a filled form holds.
proof fn cells_of_filled(shares: [Amount?], blanks: [Amount?]) {
  require shares.size == blanks.size <= max_members

  spec as_blanks = footing.shares(blanks)
  spec pool = total(of_rated(as_blanks, shares))
  spec form = filled_form(shares, blanks)
  claim 0 <= pool <= max_members * even
  claim if given(blanks) < 2 or not has_gap(shares, blanks) {
    form == shares
  } else {
    every member, share in shares {
      form[member]
        == if share is none { as_blanks[member] } else { footing.portions(pool, shares)[member] }
    }
  }

  footing.shares_add_up(blanks)
}

pub spec fn are_all_even(shares: [List<Amount?>]) -> Bool {
  every row in shares { footing.are_all(row, even) }
}

pub proof fn even_shares_average_even(shares: [List<Amount?>]) {
  require is_square(shares) and are_all_even(shares)
  claim footing.are_all(averages(shares), even)

  prove every member in 0..shares.size {
    averages(shares)[member] is none or averages(shares)[member] == even
  } by {
    footing.equal_amounts_are_even(received(shares, member), even)
  }
}

pub proof fn even_shares_stay_even(shares: [List<Amount?>], counts_self: Bool) {
  require are_shares(shares, counts_self) and are_all_even(shares)
  claim are_all_even(filled(shares, counts_self))

  even_shares_average_even(shares)
  prove every rater in 0..shares.size {
    footing.are_all(filled(shares, counts_self)[rater], even)
  } by {
    stand_ins_cover(shares, rater, counts_self)
    even_form_stays_even(shares[rater], stand_ins(averages(shares), rater, counts_self))
  }
}

proof fn even_form_stays_even(shares: [Amount?], blanks: [Amount?]) {
  require is_covered(shares, blanks)
    and footing.are_all(shares, even)
    and footing.are_all(blanks, even)
  claim footing.are_all(filled_form(shares, blanks), even)

  cells_of_filled(shares, blanks)
  footing.equal_amounts_are_even(blanks, even)
  pooled = of_rated(footing.shares(blanks), shares)
  prove pooled == shares
  prove footing.portions(total(shares), shares) == shares
}

// If no form puts one member above another, then neither does the average of the filled forms.
pub proof fn order_is_kept(shares: [List<Amount?>], worse: Size, better: Size, counts_self: Bool) {
  require are_shares(shares, counts_self) and worse < shares.size and better < shares.size
  require every row in shares { footing.is_at_most(row[worse], row[better]) }

  spec forms = filled(shares, counts_self)
  claim footing.is_at_most(averages(forms)[worse], averages(forms)[better])

  if worse == better { return }
  usual = averages(shares)
  footing.averages_keep_order(received(shares, worse), received(shares, better))
  prove every rater in 0..shares.size {
    if counts_self or (rater != worse and rater != better) {
      footing.is_at_most(forms[rater][worse], forms[rater][better])
    }
  } by {
    if counts_self or (rater != worse and rater != better) {
      form_keeps_order(shares[rater], stand_ins(usual, rater, counts_self), worse, better)
    }
  }

  if counts_self {
    footing.averages_keep_order(received(forms, worse), received(forms, better))
  } else {
    // Each has the other filled in on their own form, so those two cells are compared.
    each_other_keeps_order(shares[worse], shares[better], usual, worse, better)
    footing.averages_keep_order_crosswise(
      received(forms, worse),
      received(forms, better),
      worse,
      better,
    )
  }
}

proof fn form_keeps_order(shares: [Amount?], blanks: [Amount?], worse: Size, better: Size) {
  require shares.size == blanks.size <= max_members and worse < shares.size and better < shares.size
  require footing.is_at_most(shares[worse], shares[better])
  require footing.is_at_most(blanks[worse], blanks[better])
  claim footing.is_at_most(filled_form(shares, blanks)[worse], filled_form(shares, blanks)[better])

  cells_of_filled(shares, blanks)
  if blanks[worse] is not none { footing.order_is_kept(blanks, worse, better) }
  footing.portions_keep_order(
    total(of_rated(footing.shares(blanks), shares)),
    shares,
    worse,
    better,
  )
}

proof fn each_other_keeps_order(
  by_worse: [Amount?],
  by_better: [Amount?],
  usual: [Amount?],
  worse: Size,
  better: Size,
) {
  require by_worse.size == by_better.size == usual.size and usual.size <= max_members
  require worse < usual.size and better < usual.size and worse != better
  require by_worse[worse] is none and by_worse[better] is none
  require by_better[worse] is none and by_better[better] is none
  require footing.is_at_most(usual[worse], usual[better])

  spec from_worse = filled_form(by_worse, stand_ins(usual, worse, false))
  spec from_better = filled_form(by_better, stand_ins(usual, better, false))
  claim from_worse[worse] is none and from_better[better] is none
  claim footing.is_at_most(from_better[worse], from_worse[better])

  (for_worse, for_better) = (stand_ins(usual, worse, false), stand_ins(usual, better, false))
  cells_of_filled(by_worse, for_worse)
  cells_of_filled(by_better, for_better)
  if usual[worse] is some(low) and usual[better] is some(high) {
    footing.one_is_left_out(usual, for_worse, worse)
    footing.one_is_left_out(usual, for_better, better)
    prove has_gap(by_worse, for_worse) and has_gap(by_better, for_better)
    prove high <= total(for_worse)
    footing.shares_of_the_rest_keep_order(low, high, given(usual) - 1, total(usual))
  }
}

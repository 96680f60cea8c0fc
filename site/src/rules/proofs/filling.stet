part of filling

pub proof fn follows_the_method(ratings: Grid, counts_self: Bool) {
  spec forms = filled(ratings.shares(counts_self), counts_self)
  claim every member in 0..forms.size {
    averages(forms)[member]
      == method.average(method.received_once_filled(ratings, member, counts_self))
  }

  shares = ratings.shares(counts_self)
  prove every member in 0..shares.size {
    received(shares, member) == method.received(ratings, member, counts_self)
  }

  prove every rater in 0..shares.size {
    stand_ins(averages(shares), rater, counts_self)
      == method.all_blanks(ratings, rater, counts_self)
  }

  prove every rater in 0..shares.size { forms[rater] == method.filled(ratings, rater, counts_self) }
  prove every member in 0..shares.size {
    received(forms, member) == method.received_once_filled(ratings, member, counts_self)
  }
}

// Nobody has a share from themselves, unless self-ratings count.
pub spec fn are_shares(shares: [List<Amount?>], counts_self: Bool) -> Bool {
  is_square(shares) and (counts_self or every rater, row in shares { row[rater] is none })
}

// Whoever has a share on a form has a stand-in too.
spec fn is_covered(shares: [Amount?], blanks: [Amount?]) -> Bool {
  shares.size == blanks.size <= max_members
    and every member, share in shares { share is none or blanks[member] is not none }
}

// What each cell of a filled form holds.
proof fn cells_of_filled(shares: [Amount?], blanks: [Amount?]) {
  require shares.size == blanks.size <= max_members

  spec as_blanks = footing.shares(blanks)
  spec pool = total(of_rated(as_blanks, shares))
  spec form = filled_form(shares, blanks)
  claim 0 <= pool <= max_members * even
  claim if given(blanks) < 2 or not has_gap(shares, blanks) {
    form == shares
  } else {
    every member, share in shares {
      form[member]
        == if share is none { as_blanks[member] } else { footing.portions(pool, shares)[member] }
    }
  }

  footing.shares_add_up(blanks)
}

pub spec fn are_all_even(shares: [List<Amount?>]) -> Bool {
  every row in shares { footing.are_all(row, even) }
}

pub proof fn even_shares_average_even(shares: [List<Amount?>]) {
  require is_square(shares) and are_all_even(shares)
  claim footing.are_all(averages(shares), even)

  prove every member in 0..shares.size {
    averages(shares)[member] is none or averages(shares)[member] == even
  } by {
    footing.equal_amounts_are_even(received(shares, member), even)
  }
}

pub proof fn even_shares_stay_even(shares: [List<Amount?>], counts_self: Bool) {
  require are_shares(shares, counts_self) and are_all_even(shares)
  claim are_all_even(filled(shares, counts_self))

  even_shares_average_even(shares)
  prove every rater in 0..shares.size {
    footing.are_all(filled(shares, counts_self)[rater], even)
  } by {
    even_form_stays_even(shares[rater], stand_ins(averages(shares), rater, counts_self))
  }
}

proof fn even_form_stays_even(shares: [Amount?], blanks: [Amount?]) {
  require is_covered(shares, blanks)
    and footing.are_all(shares, even)
    and footing.are_all(blanks, even)
  claim footing.are_all(filled_form(shares, blanks), even)

  cells_of_filled(shares, blanks)
  pooled = of_rated(footing.shares(blanks), shares)
  prove pooled == shares
  prove footing.portions(total(shares), shares) == shares
}

// If no form puts one member above another, then neither does the average of the filled forms.
pub proof fn order_is_kept(shares: [List<Amount?>], worse: Size, better: Size, counts_self: Bool) {
  require are_shares(shares, counts_self) and worse < shares.size and better < shares.size
  require every row in shares { footing.is_at_most(row[worse], row[better]) }

  spec forms = filled(shares, counts_self)
  claim footing.is_at_most(averages(forms)[worse], averages(forms)[better])

  if worse == better { return }
  usual = averages(shares)
  footing.averages_keep_order(received(shares, worse), received(shares, better))
  prove every rater in 0..shares.size {
    if counts_self or (rater != worse and rater != better) {
      footing.is_at_most(forms[rater][worse], forms[rater][better])
    }
  } by {
    if counts_self or (rater != worse and rater != better) {
      form_keeps_order(shares[rater], stand_ins(usual, rater, counts_self), worse, better)
    }
  }

  if counts_self {
    footing.averages_keep_order(received(forms, worse), received(forms, better))
  } else {
    // Each has the other filled in on their own form, so those two cells are compared.
    each_other_keeps_order(shares[worse], shares[better], usual, worse, better)
    footing.averages_keep_order_crosswise(
      received(forms, worse),
      received(forms, better),
      worse,
      better,
    )
  }
}

proof fn form_keeps_order(shares: [Amount?], blanks: [Amount?], worse: Size, better: Size) {
  require shares.size == blanks.size <= max_members and worse < shares.size and better < shares.size
  require footing.is_at_most(shares[worse], shares[better])
  require footing.is_at_most(blanks[worse], blanks[better])
  claim footing.is_at_most(filled_form(shares, blanks)[worse], filled_form(shares, blanks)[better])

  cells_of_filled(shares, blanks)
  footing.portions_keep_order(
    total(of_rated(footing.shares(blanks), shares)),
    shares,
    worse,
    better,
  )
}

proof fn each_other_keeps_order(
  by_worse: [Amount?],
  by_better: [Amount?],
  usual: [Amount?],
  worse: Size,
  better: Size,
) {
  require by_worse.size == by_better.size == usual.size and usual.size <= max_members
  require worse < usual.size and better < usual.size and worse != better
  require by_worse[worse] is none and by_worse[better] is none
  require by_better[worse] is none and by_better[better] is none
  require footing.is_at_most(usual[worse], usual[better])

  spec from_worse = filled_form(by_worse, stand_ins(usual, worse, false))
  spec from_better = filled_form(by_better, stand_ins(usual, better, false))
  claim from_worse[worse] is none and from_better[better] is none
  claim footing.is_at_most(from_better[worse], from_worse[better])

  (for_worse, for_better) = (stand_ins(usual, worse, false), stand_ins(usual, better, false))
  cells_of_filled(by_worse, for_worse)
  cells_of_filled(by_better, for_better)
  if usual[worse] is some(low) and usual[better] is some(high) {
    footing.one_is_left_out(usual, for_worse, worse)
    footing.one_is_left_out(usual, for_better, better)
    prove has_gap(by_worse, for_worse) and has_gap(by_better, for_better)
    footing.shares_of_the_rest_keep_order(low, high, given(usual) - 1, total(usual))
  }
}

pub proof fn average_is_from_its_column(
  one: [List<Amount?>],
  other: [List<Amount?>],
  member: Size,
) {
  require is_square(one) and is_square(other) and member < one.size == other.size
  require every rater in 0..one.size { one[rater][member] == other[rater][member] }
  claim averages(one)[member] == averages(other)[member]
}

pub proof fn nothing_is_made_from_nothing(shares: [List<Amount?>], counts_self: Bool) {
  require is_square(shares) and every row in shares { row.all(share => share is none) }
  claim averages(shares).all(share => share is none) and filled(shares, counts_self) == shares
}

// The form gives a share to every teammate, and those average an even share.
pub spec fn is_whole(form: [Amount?], rater: Int) -> Bool {
  footing.is_blank_only_at(form, rater) and footing.is_leveled(form, 2 * max_members)
}

pub proof fn one_form_is_made_whole(shares: [List<Amount?>], student: Size) {
  require are_shares(shares, false) and student < shares.size and shares.size >= 3
  require every rater, row in shares {
    footing.is_leveled(row, max_members)
      and (rater == student or footing.is_blank_only_at(row, rater))
  }

  spec forms = filled(shares, false)
  claim every rater, form in forms { is_whole(form, rater) }
  claim every rater in 0..shares.size { forms[rater][student] == shares[rater][student] }

  everyone_is_rated(shares, student)
  prove every rater in 0..shares.size {
    is_whole(forms[rater], rater) and forms[rater][student] == shares[rater][student]
  } by {
    form_is_made_whole(shares[rater], averages(shares), rater)
  }
}

proof fn form_is_made_whole(shares: [Amount?], usual: [Amount?], rater: Size) {
  require rater < shares.size == usual.size and 3 <= usual.size <= max_members
  require shares[rater] is none and footing.is_leveled(shares, max_members)
  require every share in usual { share is not none }

  spec form = filled_form(shares, stand_ins(usual, rater, false))
  claim is_whole(form, rater)
  claim if footing.is_blank_only_at(shares, rater) { form == shares }

  blanks = stand_ins(usual, rater, false)
  footing.all_but_one_are_given(blanks, rater)
  filled_form_is_leveled(shares, blanks)
}

proof fn everyone_is_rated(shares: [List<Amount?>], student: Size) {
  require is_square(shares) and shares.size >= 3
  require every rater, row in shares { rater == student or footing.is_blank_only_at(row, rater) }
  claim every usual in averages(shares) { usual is not none }

  // One of the first three is neither the member nor the student.
  prove every member in 0..shares.size {
    column = received(shares, member)
    column[0] is not none or column[1] is not none or column[2] is not none
  }
}

proof fn filled_form_is_leveled(shares: [Amount?], blanks: [Amount?]) {
  require is_covered(shares, blanks)
    and given(blanks) >= 2
    and footing.is_leveled(shares, max_members)

  spec form = filled_form(shares, blanks)
  claim every member, blank in blanks { (form[member] is none) == (blank is none) }
  claim footing.is_leveled(form, 2 * max_members)

  cells_of_filled(shares, blanks)
  if not has_gap(shares, blanks) { return }
  as_blanks = footing.shares(blanks)
  pooled = of_rated(as_blanks, shares)
  footing.shares_add_up(blanks)
  footing.portions_add_up(total(pooled), shares)
  footing.same_blanks(form, blanks)
  footing.same_blanks(pooled, shares)
  totals_are_exchanged(form, pooled, as_blanks, footing.portions(total(pooled), shares))
}

proof fn totals_are_exchanged(
  after: [Amount?],
  taken: [Amount?],
  before: [Amount?],
  added: [Amount?],
) {
  require after.size == taken.size == before.size == added.size
  require every i in 0..after.size {
    (after[i] else 0) + (taken[i] else 0) == (before[i] else 0) + (added[i] else 0)
  }

  claim total(after) + total(taken) == total(before) + total(added)

  if after.size > 0 {
    totals_are_exchanged(after[1..], taken[1..], before[1..], added[1..])
  }
}

// The columns add up to what the rows do, and each has a share from every teammate.
pub proof fn whole_forms_average_even(forms: [List<Amount?>]) {
  require is_square(forms) and forms.size >= 3
  require every rater, form in forms { is_whole(form, rater) }
  claim footing.is_leveled(averages(forms), 1000)

  (size, means) = (forms.size, averages(forms))
  prove every rater in 0..size { given(forms[rater]) == size - 1 }

  prove every member in 0..size {
    means[member] is some(mean) and mean == column_total(forms, member) / (size - 1)
  } by {
    footing.all_but_one_are_given(received(forms, member), member)
    prove column_total(forms, member) == total(received(forms, member))
  }

  footing.all_but_one_are_given(means, -1)
  members = range_list(0, size)
  sum_by_rows_or_columns(
    forms,
    members,
    (row, member) => cell(row, member),
    row => total(row),
    member => column_total(forms, member),
  )
  sum_bounds(forms, row => total(row), (size - 1) * even - 2 * max_members, (size - 1) * even)
  means_add_up(forms, means, size - 1, size)
  prove (size * even - 1000) * (size - 1) <= total(means) * (size - 1) <= size * even * (size - 1)
}

spec fn cell(row: [Amount?], member: Int) -> Int { (row.get(member) else none) else 0 }

spec fn column_total(forms: [List<Amount?>], member: Int) -> Int {
  forms.sum(row => cell(row, member))
}

proof fn means_add_up(forms: [List<Amount?>], means: [Amount?], raters: Int, count: Int) {
  require 0 <= count <= means.size and raters > 0
  require every member, mean in means {
    column_total(forms, member) >= 0 and mean == column_total(forms, member) / raters
  }

  spec sum = range_list(0, count).sum(member => column_total(forms, member))
  claim total(means[..count]) * raters <= sum <= (total(means[..count]) + count) * raters

  if count > 0 { means_add_up(forms, means, raters, count - 1) }
}

part of footing

pub proof fn scale_is_ignored(before: [Amount?], after: [Amount?], factor: Int) {
  require before.size <= max_members and factor > 0 and is_scaled(before, after, factor)
  claim shares(after) == shares(before) and count_given(after) == count_given(before)

  totals_scale(before, after, factor)
  prove every i in 0..before.size { shares(after)[i] == shares(before)[i] } by {
    factor_cancels(before[i] else 0, given(before), total(before), factor)
  }
}

proof fn totals_scale(before: [Amount?], after: [Amount?], factor: Int) {
  require is_scaled(before, after, factor)
  claim total(after) == factor * total(before) and given(after) == given(before)

  if before.size > 0 { totals_scale(before[1..], after[1..], factor) }
}

proof fn factor_cancels(amount: Int, count: Int, sum: Int, factor: Int) {
  require amount >= 0 and count >= 0 and sum >= 0 and factor > 0
  claim exact_share(factor * amount, count, factor * sum) == exact_share(amount, count, sum)
}

pub proof fn equal_amounts_are_even(amounts: [Amount?], value: Int) {
  require amounts.size <= max_members and are_all(amounts, value)
  claim are_all(shares(amounts), even)
  claim average(amounts) is none or average(amounts) == value

  total_of_equals(amounts, value)
}

proof fn total_of_equals(amounts: [Amount?], value: Int) {
  require are_all(amounts, value)
  claim total(amounts) == value * given(amounts)

  if amounts.size > 0 { total_of_equals(amounts[1..], value) }
}

// A rater's higher rating never becomes the smaller share.
pub proof fn order_is_kept(amounts: [Amount?], lower: Int, higher: Int) {
  require amounts.size <= max_members and 0 <= lower < amounts.size and 0 <= higher < amounts.size
  require amounts[lower] is some(low) and amounts[higher] is some(high) and low <= high
  claim (shares(amounts)[lower] else 0) <= (shares(amounts)[higher] else 0)
}

// A blank can only be compared with another.
pub spec fn is_at_most(low: Int?, high: Int?) -> Bool {
  (low is none) == (high is none) and (low else 0) <= (high else 0)
}

pub proof fn averages_keep_order(lower: [Amount?], higher: [Amount?]) {
  require lower.size == higher.size <= max_members
  require every i in 0..lower.size { is_at_most(lower[i], higher[i]) }
  claim is_at_most(average(lower), average(higher))

  totals_keep_order(lower, higher)
}

proof fn totals_keep_order(lower: [Amount?], higher: [Amount?]) {
  require lower.size == higher.size and every i in 0..lower.size { is_at_most(lower[i], higher[i]) }
  claim total(lower) <= total(higher) and given(lower) == given(higher)

  if lower.size > 0 { totals_keep_order(lower[1..], higher[1..]) }
}

pub proof fn shares_surround_even(amounts: [Amount?]) {
  require amounts.size <= max_members and any amount in amounts { amount is not none }
  claim any entry in shares(amounts) { entry is some(it) and it >= even }
  claim any entry in shares(amounts) { entry is some(it) and it <= even }

  (count, sum) = (given(amounts), total(amounts))
  total_is_bounded(amounts, count, sum)
  prove every i, entry in amounts {
    if entry is some(amount) {
      shares(amounts)[i] is some(it)
        and (amount * count < sum or it >= even)
        and (amount * count > sum or it <= even)
    }
  }
}

proof fn total_is_bounded(amounts: [Amount?], factor: Int, bound: Int) {
  claim if every entry in amounts { entry is none or (entry else 0) * factor < bound } {
    total(amounts) * factor <= (bound - 1) * given(amounts)
  }

  claim if every entry in amounts { entry is none or (entry else 0) * factor > bound } {
    total(amounts) * factor >= (bound + 1) * given(amounts)
  }

  if amounts.size > 0 { total_is_bounded(amounts[1..], factor, bound) }
}

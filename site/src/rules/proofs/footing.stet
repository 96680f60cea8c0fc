part of footing

pub proof fn scale_is_ignored(before: [Amount?], after: [Amount?], factor: Int) {
  require before.size <= max_members and factor > 0 and is_scaled(before, after, factor)
  claim shares(after) == shares(before) and count_given(after) == count_given(before)

  totals_scale(before, after, factor)
  prove every i in 0..before.size { shares(after)[i] == shares(before)[i] } by {
    factor_cancels(before[i] else 0, given(before), total(before), factor)
  }
}

proof fn totals_scale(before: [Amount?], after: [Amount?], factor: Int) {
  require is_scaled(before, after, factor)
  claim total(after) == factor * total(before) and given(after) == given(before)

  if before.size > 0 { totals_scale(before[1..], after[1..], factor) }
}

proof fn factor_cancels(amount: Int, count: Int, sum: Int, factor: Int) {
  require amount >= 0 and count >= 0 and sum >= 0 and factor > 0
  claim exact_share(factor * amount, count, factor * sum) == exact_share(amount, count, sum)
}

pub proof fn equal_amounts_are_even(amounts: [Amount?], value: Int) {
  require amounts.size <= max_members and are_all(amounts, value)
  claim are_all(shares(amounts), even)
  claim average(amounts) is none or average(amounts) == value

  total_of_equals(amounts, value)
}

proof fn total_of_equals(amounts: [Amount?], value: Int) {
  require are_all(amounts, value)
  claim total(amounts) == value * given(amounts)

  if amounts.size > 0 { total_of_equals(amounts[1..], value) }
}

// A rater's higher rating never becomes the smaller share.
pub proof fn order_is_kept(amounts: [Amount?], lower: Int, higher: Int) {
  require amounts.size <= max_members and 0 <= lower < amounts.size and 0 <= higher < amounts.size
  require amounts[lower] is some(low) and amounts[higher] is some(high) and low <= high
  claim (shares(amounts)[lower] else 0) <= (shares(amounts)[higher] else 0)
}

// A blank can only be compared with another.
pub spec fn is_at_most(low: Int?, high: Int?) -> Bool {
  (low is none) == (high is none) and (low else 0) <= (high else 0)
}

pub proof fn averages_keep_order(lower: [Amount?], higher: [Amount?]) {
  require lower.size == higher.size <= max_members
  require every i in 0..lower.size { is_at_most(lower[i], higher[i]) }
  claim is_at_most(average(lower), average(higher))

  totals_keep_order(lower, higher)
}

proof fn totals_keep_order(lower: [Amount?], higher: [Amount?]) {
  require lower.size == higher.size and every i in 0..lower.size { is_at_most(lower[i], higher[i]) }
  claim total(lower) <= total(higher) and given(lower) == given(higher)

  if lower.size > 0 { totals_keep_order(lower[1..], higher[1..]) }
}

pub proof fn shares_surround_even(amounts: [Amount?]) {
  require amounts.size <= max_members and any amount in amounts { amount is not none }
  claim any entry in shares(amounts) { entry is some(it) and it >= even }
  claim any entry in shares(amounts) { entry is some(it) and it <= even }

  (count, sum) = (given(amounts), total(amounts))
  total_is_bounded(amounts, count, sum)
  prove every i, entry in amounts {
    if entry is some(amount) {
      shares(amounts)[i] is some(it)
        and (amount * count < sum or it >= even)
        and (amount * count > sum or it <= even)
    }
  }
}

proof fn total_is_bounded(amounts: [Amount?], factor: Int, bound: Int) {
  claim if every entry in amounts { entry is none or (entry else 0) * factor < bound } {
    total(amounts) * factor <= (bound - 1) * given(amounts)
  }

  claim if every entry in amounts { entry is none or (entry else 0) * factor > bound } {
    total(amounts) * factor >= (bound + 1) * given(amounts)
  }

  if amounts.size > 0 { total_is_bounded(amounts[1..], factor, bound) }
}

// Portions add up to their pool, but for what each division drops.
pub proof fn portions_add_up(pool: Amount, amounts: [Amount?]) {
  require amounts.size <= max_members

  spec parts = portions(pool, amounts)
  claim if given(amounts) == 0 {
    total(parts) == 0
  } else {
    pool - max_members <= total(parts) <= pool
  }

  same_blanks(parts, amounts)
  if given(amounts) == 0 { return }
  if total(amounts) == 0 {
    total_of_equals(parts, pool / given(amounts))
  } else {
    quotients_add_up(parts, amounts, pool, total(amounts))
  }
}

proof fn quotients_add_up(parts: [Amount?], amounts: [Amount?], factor: Int, divisor: Int) {
  require parts.size == amounts.size and factor >= 0 and divisor > 0
  require every i in 0..parts.size { (parts[i] else 0) == factor * (amounts[i] else 0) / divisor }
  claim total(parts) * divisor <= factor * total(amounts) <= (total(parts) + parts.size) * divisor

  if parts.size > 0 { quotients_add_up(parts[1..], amounts[1..], factor, divisor) }
}

pub proof fn same_blanks(one: [Amount?], other: [Amount?]) {
  require one.size == other.size
    and every i in 0..one.size { (one[i] is none) == (other[i] is none) }
  claim given(one) == given(other)

  if one.size > 0 { same_blanks(one[1..], other[1..]) }
}

pub proof fn shares_add_up(amounts: [Amount?]) {
  require amounts.size <= max_members
  claim given(shares(amounts)) == given(amounts) and is_leveled(shares(amounts), max_members)

  prove shares(amounts) == portions(given(amounts) * even, amounts)

  portions_add_up(given(amounts) * even, amounts)
}

pub proof fn portions_keep_order(pool: Amount, amounts: [Amount?], lower: Size, higher: Size) {
  require amounts.size <= max_members and lower < amounts.size and higher < amounts.size
  require is_at_most(amounts[lower], amounts[higher])
  claim is_at_most(portions(pool, amounts)[lower], portions(pool, amounts)[higher])
}

pub proof fn one_is_left_out(all: [Amount?], rest: [Amount?], at: Size) {
  require at < all.size == rest.size and all[at] is not none
  require every i in 0..all.size {
    rest[i] == if i == at { none } else { all[i] }
  }

  claim total(rest) == total(all) - (all[at] else 0) and given(rest) == given(all) - 1
}

// Each of two amounts is leveled among all but the other.
pub proof fn shares_of_the_rest_keep_order(low: Int, high: Int, count: Int, sum: Int) {
  require 0 <= low <= high and low + high <= sum and count >= 1
  claim exact_share(low, count, sum - high) <= exact_share(high, count, sum - low)

  if sum > high {
    // The two sides differ by (high - low) × (sum - low - high), which can't be negative.
    prove low * (sum - low) <= high * (sum - high)
    quotients_keep_order(low * count * even, sum - high, high * count * even, sum - low)
  }
}

proof fn quotients_keep_order(less: Int, under_less: Int, more: Int, under_more: Int) {
  require less >= 0 and more >= 0 and under_less > 0 and under_more > 0
  require less * under_more <= more * under_less
  claim less / under_less <= more / under_more
}

// As averages_keep_order, where each list has a blank in place of one of the other's amounts.
pub proof fn averages_keep_order_crosswise(
  lower: [Amount?],
  higher: [Amount?],
  one: Size,
  other: Size,
) {
  require lower.size == higher.size <= max_members and one < lower.size and other < lower.size
  require lower[one] is none and higher[other] is none and is_at_most(lower[other], higher[one])
  require every i in 0..lower.size { i == one or i == other or is_at_most(lower[i], higher[i]) }
  claim is_at_most(average(lower), average(higher))

  swapped = lower.with_item_at(one, lower[other]).with_item_at(other, none)
  prove total(swapped) == total(lower) and given(swapped) == given(lower)
  totals_keep_order(swapped, higher)
}

// The amounts average an even share, but for what a few divisions have dropped.
pub spec fn is_leveled(amounts: [Amount?], slack: Int) -> Bool {
  given(amounts) * even - slack <= total(amounts) <= given(amounts) * even
}

pub spec fn is_blank_only_at(amounts: [Amount?], at: Int) -> Bool {
  every i, amount in amounts { (amount is none) == (i == at) }
}

pub proof fn all_but_one_are_given(amounts: [Amount?], at: Int) {
  require is_blank_only_at(amounts, at)
  claim given(amounts) == if 0 <= at < amounts.size { amounts.size - 1 } else { amounts.size }

  if amounts.size > 0 { all_but_one_are_given(amounts[1..], at - 1) }
}

pub proof fn leveling_again_changes_little(amounts: [Amount?], at: Size) {
  require at < amounts.size <= max_members and is_leveled(amounts, 1000)
  claim 0 <= (shares(amounts)[at] else 0) - (amounts[at] else 0) <= 1000

  if amounts[at] is some(amount) { prove amount <= total(amounts) and total(amounts) > 0 }
}

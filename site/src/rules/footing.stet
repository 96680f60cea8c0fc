// Puts generous and stingy raters on the same footing, by measuring each of a rater's ratings
// against that rater's own average.
import ./method

part proofs/footing

// An even share, which the page shows as 100%. Shares are whole numbers and not floats, so that
// "changes nobody's mark" can be exactly true.
pub const even = 100_000_000

pub const max_members = 16

// A share, or anything else that's to be turned into one.
pub type Amount = Int where 0 <= it <= max_members * even

// Divides each amount by the average of them all. Blanks stay blank, and aren't in the average.
pub fn shares(amounts: [Amount?]) -> List<Amount?> {
  require amounts.size <= max_members
  claim result.size == amounts.size
  claim result == method.leveled(amounts)
  claim every i in 0..amounts.size { (result[i] is none) == (amounts[i] is none) }
  claim every i in 0..amounts.size {
    if amounts[i] is some(amount) {
      result[i] == exact_share(amount, given(amounts), total(amounts))
    }
  }

  (count, sum) = (count_given(amounts), add_up(amounts))
  amounts.map(entry => entry.map(amount => share(amount, count, sum)))
}

// Someone who gives everyone zero has treated them all alike, so those are even shares too.
fn share(amount: Amount, count: Int, sum: Int) -> Amount {
  require 0 <= count <= max_members and amount <= sum
  claim result == exact_share(amount, count, sum)

  if sum == 0 { even } else { amount * count * even / sum }
}

// Divides a pool among those that aren't blank, in proportion to their amounts.
pub fn portions(pool: Amount, amounts: [Amount?]) -> List<Amount?> {
  require amounts.size <= max_members
  claim result.size == amounts.size
  claim result == method.divided(pool, amounts)
  claim every i in 0..amounts.size { (result[i] is none) == (amounts[i] is none) }

  (count, sum) = (count_given(amounts), add_up(amounts))
  amounts.map(entry => entry.map(amount => portion(pool, amount, count, sum)))
}

fn portion(pool: Amount, amount: Amount, count: Int, sum: Int) -> Amount {
  require count > 0 and amount <= sum

  if sum == 0 { pool / count } else { pool * amount / sum }
}

pub fn average(amounts: [Amount?]) -> Amount? {
  require amounts.size <= max_members
  claim (result is none) == amounts.all(amount => amount is none)
  claim result == method.average(amounts)

  (count, sum) = (count_given(amounts), add_up(amounts))
  if count == 0 { none } else { sum / count }
}

pub fn count_given(amounts: [Amount?]) -> Int {
  claim result == given(amounts)

  amounts.count(amount => amount is not none)
}

pub fn add_up(amounts: [Amount?]) -> Int {
  claim result == total(amounts)

  amounts.sum(amount => amount else 0)
}

pub spec fn total(amounts: [Amount?]) -> Int { amounts.sum(amount => amount else 0) }

pub spec fn given(amounts: [Amount?]) -> Int { amounts.count(amount => amount is not none) }

spec fn exact_share(amount: Int, count: Int, sum: Int) -> Int {
  if sum == 0 { even } else { amount * count * even / sum }
}

pub spec fn is_scaled(before: [Amount?], after: [Amount?], factor: Int) -> Bool {
  before.size == after.size and every i in 0..before.size {
    (after[i] is none) == (before[i] is none) and (after[i] else 0) == factor * (before[i] else 0)
  }
}

pub spec fn are_all(amounts: [Amount?], value: Int) -> Bool {
  every amount in amounts { amount is none or amount == value }
}

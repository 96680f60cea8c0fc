// Fills the gaps in each form from what the other forms say, so that holding ratings back doesn't
// pay. What's filled in only goes into marks, and is never saved or shown as a rating.
import ./footing { Amount, even, given, max_members, total }
import ./grid { Grid }
import ./method

part proofs/filling

// Both this and its result have a row of shares for each rater.
pub fn filled(shares: [List<Amount?>], counts_self: Bool) -> List<List<Amount?>> {
  require is_square(shares)
  claim never panics
  claim result.size == shares.size and is_square(result)
  claim every rater in 0..shares.size {
    result[rater] == filled_form(shares[rater], stand_ins(averages(shares), rater, counts_self))
  }

  usual = averages(shares)
  List.filled_by(
    shares.size,
    rater => filled_form(shares[rater], stand_ins(usual, rater, counts_self)),
  )
}

// Returns the average of the shares that each member received.
pub fn averages(shares: [List<Amount?>]) -> List<Amount?> {
  require is_square(shares)
  claim never panics
  claim result.size == shares.size
  claim every member in 0..shares.size {
    result[member] == footing.average(received(shares, member))
  }

  List.filled_by(shares.size, member => footing.average(received(shares, member)))
}

fn received(shares: [List<Amount?>], member: Size) -> List<Amount?> {
  require every row in shares { member < row.size }
  claim result.size == shares.size and every rater, row in shares { result[rater] == row[member] }

  shares.map(row => row[member])
}

// Returns what would stand in for each cell of a rater's form, if it were blank.
fn stand_ins(usual: [Amount?], rater: Size, counts_self: Bool) -> List<Amount?> {
  require rater < usual.size
  claim result.size == usual.size and every member, share in usual {
    result[member] == if member == rater and not counts_self { none } else { share }
  }

  var row = usual.list()
  if not counts_self { row[rater] = none }
  row
}

// Those who were rated divide what they'd have got as blanks, which leaves the form's total as it
// was. So it can be leveled first, and rounding in one part of it can't then disturb another.
fn filled_form(shares: [Amount?], blanks: [Amount?]) -> List<Amount?> {
  require shares.size == blanks.size <= max_members
  claim never panics
  claim result.size == shares.size
  claim result == method.filled_form(shares, blanks)

  // A form with no gaps would come out the same, but for rounding.
  if footing.count_given(blanks) < 2 or not has_gap(shares, blanks) { return shares.list() }

  as_blanks = footing.shares(blanks)
  proof footing.shares_add_up(blanks)
  as_rated = footing.portions(footing.add_up(of_rated(as_blanks, shares)), shares)
  List.filled_by(shares.size, member => if shares[member] is none {
    as_blanks[member]
  } else {
    as_rated[member]
  })
}

fn has_gap(shares: [Amount?], blanks: [Amount?]) -> Bool {
  require shares.size == blanks.size
  claim result == method.has_gap(shares, blanks)

  for member, share in shares {
    if share is none and blanks[member] is not none { return true }
  }

  false
}

// Keeps just the amounts of those who have a share.
fn of_rated(amounts: [Amount?], shares: [Amount?]) -> List<Amount?> {
  require amounts.size == shares.size
  claim result.size == shares.size and every member, share in shares {
    result[member] == if share is none { none } else { amounts[member] }
  }

  claim result == method.of_rated(amounts, shares)
  claim 0 <= total(result) <= total(amounts)

  List.filled_by(shares.size, member => if shares[member] is none { none } else { amounts[member] })
}

pub fn is_square(shares: [List<Amount?>]) -> Bool {
  shares.size <= max_members and shares.all(row => row.size == shares.size)
}

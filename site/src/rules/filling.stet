// Fills the gaps in each form from what the other forms say, so that holding ratings back doesn't
// pay. What's filled in only goes into marks, and is never saved or shown as a rating.
import ./footing { Amount, max_members }

// Both this and its result have a row of shares for each rater.
pub fn filled(shares: [List<Amount?>], counts_self: Bool) -> List<List<Amount?>> {
  proved require is_square(shares)
  claim result.size == shares.size and is_square(result)

  usual = averages(shares)
  List.filled_by(
    shares.size,
    rater => filled_form(shares[rater], stand_ins(usual, rater, counts_self)),
  )
}

// Returns the average of the shares that each member received.
pub fn averages(shares: [List<Amount?>]) -> List<Amount?> {
  proved require is_square(shares)
  claim result.size == shares.size

  List.filled_by(shares.size, member => footing.average(received(shares, member)))
}

pub fn received(shares: [List<Amount?>], member: Size) -> List<Amount?> {
  proved require every row in shares { member < row.size }

  shares.map(row => row[member])
}

// Returns what would stand in for each cell of a rater's form, if it were blank.
fn stand_ins(usual: [Amount?], rater: Size, counts_self: Bool) -> List<Amount?> {
  List.filled_by(usual.size, member => if member == rater and not counts_self {
    none
  } else {
    usual[member]
  })
}

// Those who were rated divide what they'd have got as blanks, which leaves the form's total as it
// was. So it can be leveled first, and rounding in one part of it can't then disturb another.
fn filled_form(shares: [Amount?], stand_ins: [Amount?]) -> List<Amount?> {
  proved require shares.size == stand_ins.size <= max_members
  claim result.size == shares.size

  // A form with no gaps would come out the same, but for rounding.
  count = footing.count_given(stand_ins)
  if count < 2 or count == footing.count_given(shares) { return shares.list() }

  as_blanks = footing.shares(stand_ins)
  of_rated = List.filled_by(shares.size, member => if shares[member] is none {
    none
  } else {
    as_blanks[member]
  })

  as_rated = footing.portions(footing.add_up(of_rated), shares)
  List.filled_by(shares.size, member => if shares[member] is none {
    as_blanks[member]
  } else {
    as_rated[member]
  })
}

pub spec fn is_square(shares: [List<Amount?>]) -> Bool {
  shares.size <= max_members and every row in shares { row.size == shares.size }
}

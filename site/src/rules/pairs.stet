// Finds pairs who favor each other against everyone else's view.
import ./footing { Amount, even }
import ./grid { Grid }

part proofs/pairs

// The share that a rater gave a member, and the share that the other raters gave them.
pub data Lean { own: Amount, others: Amount }

// `to_second` is how the first rated the second.
pub data Pair { first: Size, second: Size, to_second: Lean, to_first: Lean }

// `gap` is how far above the others' view both ratings have to be, in percentage points.
pub fn find(grid: Grid, counts_self: Bool, gap: Int) -> List<Pair> {
  claim every pair in result {
    pair.first < pair.second < grid.forms.size
      and favor(grid, pair.first, pair.second, counts_self, gap) == pair.to_second
      and favor(grid, pair.second, pair.first, counts_self, gap) == pair.to_first
  }

  var pairs = List<Pair>()
  for first in 0..grid.size() {
    for second in first + 1..grid.size() {
      to_second = favor(grid, first, second, counts_self, gap) else continue
      to_first = favor(grid, second, first, counts_self, gap) else continue
      pairs.push(Pair { first, second, to_second, to_first })
    }
  }

  pairs
}

pub fn Pair.has(self, member: Size) -> Bool { @first == member or @second == member }

// To favor someone is to put them above one's other teammates, and well above where the rest do.
fn favor(grid: Grid, rater: Size, member: Size, counts_self: Bool, gap: Int) -> Lean? {
  require rater < grid.forms.size and member < grid.forms.size

  own = try view_of(grid, rater, member, counts_self, :own)
  others = try view_of(grid, rater, member, counts_self, :others)
  if own > even and points(own) - points(others) >= gap { Lean { own, others } } else { none }
}

// The gap is between the whole percentages that the page shows.
pub fn points(share: Amount) -> Int { (share + even / 200) / (even / 100) }

type Side = own | others

// Compares the rater with each other rater in turn, and averages one side of those comparisons.
// The rater's own form is read even if it's set aside, so that a flag stays in view while the
// lecturer deals with it.
fn view_of(grid: Grid, rater: Size, member: Size, counts_self: Bool, side: Side) -> Amount? {
  require rater < grid.forms.size and member < grid.forms.size

  footing.average(
    List.filled_by(
      grid.size(),
      witness => share_beside(grid, rater, member, witness, counts_self, side),
    )
  )
}

fn share_beside(
  grid: Grid,
  rater: Size,
  member: Size,
  witness: Size,
  counts_self: Bool,
  side: Side,
) -> Amount? {
  require rater < grid.forms.size and member < grid.forms.size and witness < grid.forms.size

  if witness == rater or witness == member { return none }
  amounts = common_ground(grid, rater, witness, counts_self, side)
  if footing.count_given(amounts) < 2 { none } else { footing.shares(amounts)[member] }
}

// Two forms are compared only on the people whom both rated. Otherwise a team's two best members
// would look like friends, since each one's form leaves out a strong member and nobody else's does.
fn common_ground(
  grid: Grid,
  rater: Size,
  witness: Size,
  counts_self: Bool,
  side: Side,
) -> List<Amount?> {
  require rater < grid.forms.size and witness < grid.forms.size
  claim result.size == grid.forms.size

  List.filled_by(grid.size(), member => {
    if member == rater { return none }
    own = try grid.given(rater, member, counts_self)
    other = try grid.counted(witness, member, counts_self)
    if side == :own { own } else { other }
  })
}

// Returns false if there are too few ratings to check any pair, as in a team of three.
pub fn can_check(grid: Grid, counts_self: Bool) -> Bool {
  for first in 0..grid.size() {
    for second in first + 1..grid.size() {
      if view_of(grid, first, second, counts_self, :own) is none { continue }
      if view_of(grid, second, first, counts_self, :own) is not none { return true }
    }
  }

  false
}

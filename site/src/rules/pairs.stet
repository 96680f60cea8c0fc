// Finds pairs who favor each other against everyone else's view.
import ./footing { Amount, even }
import ./grid { Grid }
import ./method

part proofs/pairs

// The share that a rater gave a member, and the share that another rater gave them.
pub data Lean { own: Amount, other: Amount }

// `to_second` is how the first rated the second.
pub data Pair { first: Size, second: Size, to_second: Lean, to_first: Lean }

// `gap` is how far above everyone else's view both ratings have to be, in percentage points.
pub fn find(grid: Grid, counts_self: Bool, gap: Int) -> List<Pair> {
  claim every pair in result {
    pair.first < pair.second < grid.forms.size
      and favor(grid, pair.first, pair.second, counts_self, gap) == pair.to_second
      and favor(grid, pair.second, pair.first, counts_self, gap) == pair.to_first
  }

  claim are_the_friendly_pairs(result, grid, counts_self, gap)

  var pairs = List<Pair>()
  for first in 0..grid.size() {
    for second in first + 1..grid.size() {
      invariant every one in 0..=first {
        every other in one + 1..(if one == first { second } else { grid.forms.size }) {
          if method.are_friendly(grid, one, other, counts_self, gap) { lists(pairs, one, other) }
        }
      }

      to_second = favor(grid, first, second, counts_self, gap) else continue
      to_first = favor(grid, second, first, counts_self, gap) else continue
      pairs.push(Pair { first, second, to_second, to_first })
    }
  }

  pairs
}

// Two students are flagged if they meet the rule, and only then.
pub spec fn are_the_friendly_pairs(found: [Pair], grid: Grid, counts_self: Bool, gap: Int) -> Bool {
  every pair in found {
    method.are_friendly(grid, pair.first, pair.second, counts_self, gap)
  }
    and every first in 0..grid.forms.size {
      every second in first + 1..grid.forms.size {
        if method.are_friendly(grid, first, second, counts_self, gap) {
          lists(found, first, second)
        }
      }
    }
}

pub spec fn lists(found: [Pair], first: Int, second: Int) -> Bool {
  any pair in found { pair.first == first and pair.second == second }
}

pub fn Pair.has(self, member: Size) -> Bool { @first == member or @second == member }

// To favor someone is to put them above one's other teammates, and well above where each other
// rater does. An average of the others wouldn't do, since a real pair drags it down for everyone
// else. Returns the comparison with whoever comes closest.
fn favor(grid: Grid, rater: Size, member: Size, counts_self: Bool, gap: Int) -> Lean? {
  require rater < grid.forms.size and member < grid.forms.size
  claim (result is not none) == method.favors(grid, rater, member, counts_self, gap)
  claim if result is some(closest) {
    any witness in 0..grid.forms.size {
      compare(grid, rater, member, witness, counts_self) == closest
    } and closest.is_favor(gap)
  }

  claim if result is not none {
    every witness in 0..grid.forms.size {
      compare(grid, rater, member, witness, counts_self)?.is_favor(gap) else true
    }
  }

  // The flag calls this "the nearest other rater".
  claim if result is some(closest) {
    every witness in 0..grid.forms.size {
      if compare(grid, rater, member, witness, counts_self) is some(it) {
        closest.lead() <= it.lead()
      }
    }
  }

  var closest: Lean? = none
  for witness in 0..grid.size() {
    lean = compare(grid, rater, member, witness, counts_self) else continue
    if not lean.is_favor(gap) { return none }
    if closest is some(best) and best.lead() <= lean.lead() { continue }
    closest = lean
  }

  closest
}

fn Lean.is_favor(self, gap: Int) -> Bool { @own > even and @lead() >= gap }

// The lead is between the whole percentages that the page shows.
fn Lean.lead(self) -> Int { points(@own) - points(@other) }

pub fn points(share: Amount) -> Int { (share + even / 200) / (even / 100) }

// Compares how the rater and a witness rated the member. The rater's own form is read even if it's
// set aside, so that a flag stays in view while the lecturer deals with it.
fn compare(grid: Grid, rater: Size, member: Size, witness: Size, counts_self: Bool) -> Lean? {
  require rater < grid.forms.size and member < grid.forms.size and witness < grid.forms.size
  claim (result is not none) == method.is_witness(grid, rater, member, witness, counts_self)
  claim if result is some(lean) {
    method.leveled(method.in_common(grid, rater, rater, witness, counts_self))[member] == lean.own
      and method.leveled(method.in_common(grid, witness, rater, witness, counts_self))[member]
        == lean.other
  }

  if witness == rater or witness == member { return none }
  own = common_ground(grid, rater, witness, counts_self, :own)
  other = common_ground(grid, rater, witness, counts_self, :other)
  if footing.count_given(own) < 2 { return none }
  Lean { own: try footing.shares(own)[member], other: try footing.shares(other)[member] }
}

type Side = own | other

// Two forms are compared only on the people whom both rated. Otherwise a team's two best members
// would look like friends, since each one's form leaves out a strong member and nobody else's does.
fn common_ground(
  grid: Grid,
  rater: Size,
  witness: Size,
  counts_self: Bool,
  side: Side,
) -> List<Amount?> {
  require rater < grid.forms.size and witness < grid.forms.size
  claim result.size == grid.forms.size
  claim if grid.forms[witness].is_set_aside {
    result.all(amount => amount is none)
  } else {
    result == method.in_common(
      grid,
      if side == :own { rater } else { witness },
      rater,
      witness,
      counts_self,
    )
  }

  List.filled_by(grid.size(), member => {
    if member == rater { return none }
    own = try grid.given(rater, member, counts_self)
    other = try grid.counted(witness, member, counts_self)
    if side == :own { own } else { other }
  })
}

// Returns false if two members rated each other and there's nobody to compare them with, as in a
// team of three.
pub fn can_check(grid: Grid, counts_self: Bool) -> Bool {
  claim result == every rater, form in grid.forms {
    every member, rating in form.ratings {
      if member != rater and rating is not none and grid.forms[member].ratings[rater] is not none {
        method.has_witness(grid, rater, member, counts_self)
      }
    }
  }

  for rater, form in grid.forms {
    for member, rating in form.ratings {
      is_mutual =
        member != rater and rating is not none and grid.forms[member].ratings[rater] is not none
      if is_mutual and not has_witness(grid, rater, member, counts_self) { return false }
    }
  }

  true
}

fn has_witness(grid: Grid, rater: Size, member: Size, counts_self: Bool) -> Bool {
  require rater < grid.forms.size and member < grid.forms.size
  claim result == method.has_witness(grid, rater, member, counts_self)

  for witness in 0..grid.size() {
    if compare(grid, rater, member, witness, counts_self) is not none { return true }
  }

  false
}

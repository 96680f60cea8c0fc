// All that the lecturer sees about one team: its marks, and the reasons to look at them twice.
import ./grid { Grid }
import ./marks { Mark, Outcome, Policy, Tenths }
import ./pairs { Pair }

pub type Gap = Int where 1 <= it <= 100

// When to raise a flag. It's kept apart from the Policy, so that marks can't come to depend on it.
// `pair_gap` is in percentage points, and `swing` is in marks.
pub data Sensitivity { pair_gap: Gap = 15, swing: Gap = 4 }

// Everyone's marks with one rater's form left out.
pub data WhatIf { rater: Size, outcomes: List<Outcome> }

// A rater who's driving the result, the member whom they move most, and that member's mark without
// them.
pub data Driver { rater: Size, member: Size, mark_without: Mark }

pub data Review {
  outcomes: List<Outcome>,
  what_ifs: List<WhatIf>,
  pairs: List<Pair>,
  drivers: List<Driver>,
}

pub fn review(grid: Grid, team_mark: Mark, policy: Policy, sensitivity: Sensitivity) -> Review {
  // A flag alone never changes a mark. The marks are these, whatever is flagged.
  claim result.outcomes == marks.outcomes(grid, team_mark, policy)
  claim pairs.are_the_friendly_pairs(result.pairs, grid, policy.counts_self, sensitivity.pair_gap)

  outcomes = marks.outcomes(grid, team_mark, policy)
  what_ifs = each_rater_removed(grid, team_mark, policy)
  drivers = what_ifs.filter_map(what_if => driver(outcomes, what_ifs, what_if, sensitivity.swing))
  Review {
    outcomes,
    what_ifs,
    pairs: pairs.find(grid, policy.counts_self, sensitivity.pair_gap),
    drivers,
  }
}

fn each_rater_removed(grid: Grid, team_mark: Mark, policy: Policy) -> List<WhatIf> {
  claim every what_if in result {
    what_if.rater < grid.forms.size
      and what_if.outcomes == marks.outcomes(grid.without(what_if.rater), team_mark, policy)
  }

  var what_ifs = List<WhatIf>()
  for rater in 0..grid.size() {
    if not grid.status(rater, policy.counts_self).is_counted() { continue }
    what_ifs.push(WhatIf {
      rater,
      outcomes: marks.outcomes(grid.without(rater), team_mark, policy),
    })
  }

  what_ifs
}

fn driver(outcomes: [Outcome], what_ifs: [WhatIf], what_if: WhatIf, swing: Gap) -> Driver? {
  var found: Driver? = none, largest: Tenths = 0
  for member, outcome in outcomes {
    without = what_if.outcomes[member]
    own_pull = pull(outcome, without, swing)
    if own_pull <= largest { continue }

    // Removing a fair rater gives an unfair one more say, and so moves the mark too. Only the one
    // with the most pull on a member is blamed for it.
    if what_ifs.any(other => pull(outcome, other.outcomes[member], swing) > own_pull) { continue }
    found = Driver { rater: what_if.rater, member, mark_without: without.mark }
    largest = own_pull
  }

  found
}

// A rater has no pull unless the mark swings without them. It's then measured in contribution,
// since a limit can hide some of it in the mark.
fn pull(before: Outcome, after: Outcome, swing: Gap) -> Tenths {
  if not is_swing(after.mark - before.mark, swing) { return 0 }
  ((after.contribution else 100) - (before.contribution else 100)).abs()
}

pub fn is_swing(move: Tenths, swing: Gap) -> Bool { move.units.abs() >= swing * 10 }

// A rater who only lifts their partner is already covered by the pair's flag.
pub fn Review.unpaired_drivers(self) -> List<Driver> {
  @drivers.filter(it => not @is_paired(it.rater, it.member))
}

pub fn Review.flag_count(self) -> Int { @pairs.size + @unpaired_drivers().size }

pub fn Review.is_paired(self, one: Size, other: Size) -> Bool {
  one != other and @pairs.any(pair => pair.has(one) and pair.has(other))
}

pub fn Review.is_flagged(self, rater: Size) -> Bool {
  @pairs.any(pair => pair.has(rater)) or @drivers.any(it => it.rater == rater)
}

// Returns the lowest and highest mark that a member gets, with every form or with any one removed.
pub fn Review.spread(self, member: Size) -> (Mark, Mark) {
  mark = @outcomes[member].mark
  others = @what_ifs.map(what_if => what_if.outcomes[member].mark)
  (min(mark, others.min() else mark), max(mark, others.max() else mark))
}

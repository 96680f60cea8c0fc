// All that the lecturer sees about one team: its marks, and the reasons to look at them twice.
import ./grid { Grid }
import ./marks { Mark, Outcome, Policy, Tenths }
import ./pairs { Pair }

part proofs/review

pub type Gap = Int where 1 <= it <= 100

// When to raise a flag. It's kept apart from the Policy, so that marks can't come to depend on it.
// `pair_gap` is in percentage points, and `swing` is in marks.
pub data Sensitivity { pair_gap: Gap = 15, swing: Gap = 4 }

// Everyone's marks with one rater's form left out.
pub data WhatIf { rater: Size, outcomes: List<Outcome> }

// A rater who's driving the result, the member whom they move most, and that member's mark without
// them.
pub data Driver { rater: Size, member: Size, mark_without: Mark }

pub type Review {
  pub readonly outcomes: List<Outcome>,
  pub readonly what_ifs: List<WhatIf>,
  pub readonly pairs: List<Pair>,
  pub readonly drivers: List<Driver>,
}
  claim every it in @what_ifs {
    it.rater < @outcomes.size and it.outcomes.size == @outcomes.size
  }
  claim every it in @pairs { it.first < it.second < @outcomes.size }
  claim every it in @drivers { it.rater < @outcomes.size and it.member < @outcomes.size }

pub fn review(grid: Grid, team_mark: Mark, policy: Policy, sensitivity: Sensitivity) -> Review {
  // A flag alone never changes a mark. The marks are these, whatever is flagged.
  claim result.outcomes == marks.outcomes(grid, team_mark, policy)
  claim pairs.are_the_friendly_pairs(result.pairs, grid, policy.counts_self, sensitivity.pair_gap)
  claim are_the_what_ifs(result.what_ifs, grid, team_mark, policy)
  claim are_the_drivers(result.drivers, result.outcomes, result.what_ifs, sensitivity.swing)

  outcomes = marks.outcomes(grid, team_mark, policy)
  what_ifs = each_rater_removed(grid, team_mark, policy)
  prove every it in what_ifs { are_comparable(outcomes, it.outcomes) } by {
    marks_move_with_contributions(grid, grid.without(it.rater), team_mark, policy)
  }

  drivers = find_drivers(outcomes, what_ifs, sensitivity.swing)
  Review {
    outcomes,
    what_ifs,
    pairs: pairs.find(grid, policy.counts_self, sensitivity.pair_gap),
    drivers,
  }
}

// Each form that counts is tried, and the marks shown are those that setting it aside would give.
spec fn are_the_what_ifs(found: [WhatIf], grid: Grid, team_mark: Mark, policy: Policy) -> Bool {
  every what_if in found {
    what_if.rater < grid.forms.size
      and what_if.outcomes == marks.outcomes(grid.without(what_if.rater), team_mark, policy)
  }
    and every rater in 0..grid.forms.size {
      if grid.status(rater, policy.counts_self).is_counted() {
        any it in found { it.rater == rater }
      }
    }
}

// A rater is flagged if they drive someone's mark, and only then.
spec fn are_the_drivers(
  found: [Driver],
  outcomes: [Outcome],
  what_ifs: [WhatIf],
  swing: Gap,
) -> Bool {
  every flag in found {
    any what_if in what_ifs {
      reports(flag, what_if) and drives(outcomes, what_ifs, what_if, flag.member, swing)
    }
  }
    and every what_if in what_ifs {
      every member in 0..outcomes.size {
        if drives(outcomes, what_ifs, what_if, member, swing) {
          any flag in found { flag.rater == what_if.rater }
        }
      }
    }
}

spec fn reports(flag: Driver, what_if: WhatIf) -> Bool {
  flag.rater == what_if.rater and what_if.outcomes.get(flag.member)?.mark == flag.mark_without
}

// The mark swings without this rater, and no other who swings it moves the contribution further.
spec fn drives(
  outcomes: [Outcome],
  what_ifs: [WhatIf],
  what_if: WhatIf,
  member: Int,
  swing: Gap,
) -> Bool {
  swings(outcomes, what_if.outcomes, member, swing) and every other in what_ifs {
    if swings(outcomes, other.outcomes, member, swing) {
      distance(outcomes, other.outcomes, member) <= distance(outcomes, what_if.outcomes, member)
    }
  }
}

spec fn swings(outcomes: [Outcome], without: [Outcome], member: Int, swing: Gap) -> Bool {
  outcomes.get(member) is some(one)
    and without.get(member) is some(other)
    and (one.mark.units - other.mark.units).abs() >= swing * 10
}

spec fn distance(outcomes: [Outcome], without: [Outcome], member: Int) -> Int {
  one = outcomes.get(member)?.contribution?.units else 1000
  other = without.get(member)?.contribution?.units else 1000
  (one - other).abs()
}

fn each_rater_removed(grid: Grid, team_mark: Mark, policy: Policy) -> List<WhatIf> {
  claim are_the_what_ifs(result, grid, team_mark, policy)

  var what_ifs = List<WhatIf>()
  for rater in 0..grid.size() {
    invariant every earlier in 0..rater {
      if grid.status(earlier, policy.counts_self).is_counted() {
        any it in what_ifs { it.rater == earlier }
      }
    }

    if not grid.status(rater, policy.counts_self).is_counted() { continue }
    what_ifs.push(WhatIf {
      rater,
      outcomes: marks.outcomes(grid.without(rater), team_mark, policy),
    })
  }

  what_ifs
}

fn find_drivers(outcomes: [Outcome], what_ifs: [WhatIf], swing: Gap) -> List<Driver> {
  proved require every it in what_ifs { are_comparable(outcomes, it.outcomes) }
  claim are_the_drivers(result, outcomes, what_ifs, swing)

  what_ifs.filter_map(what_if => driver(outcomes, what_ifs, what_if, swing))
}

fn driver(outcomes: [Outcome], what_ifs: [WhatIf], what_if: WhatIf, swing: Gap) -> Driver? {
  proved require are_comparable(outcomes, what_if.outcomes)
  proved require every it in what_ifs { it.outcomes.size == outcomes.size }
  claim match result {
    some(flag) => reports(flag, what_if) and drives(outcomes, what_ifs, what_if, flag.member, swing)
    none => every member in 0..outcomes.size {
      not drives(outcomes, what_ifs, what_if, member, swing)
    }
  }

  var found: Driver? = none, largest: Tenths = 0
  for member, outcome in outcomes {
    invariant match found {
      some(flag) =>
        reports(flag, what_if) and drives(outcomes, what_ifs, what_if, flag.member, swing)
      none => largest == 0
        and every earlier in 0..member { not drives(outcomes, what_ifs, what_if, earlier, swing) }
    }

    without = what_if.outcomes[member]
    own_pull = pull(outcome, without, swing)
    if own_pull <= largest { continue }

    // Removing a fair rater gives an unfair one more say, and so moves the mark too. Only the one
    // with the most pull on a member is blamed for it.
    if what_ifs.any(other => pull(outcome, other.outcomes[member], swing) > own_pull) { continue }
    found = Driver { rater: what_if.rater, member, mark_without: without.mark }
    largest = own_pull
  }

  found
}

// A rater has no pull unless the mark swings without them. It's then measured in contribution,
// since a limit can hide some of it in the mark.
fn pull(before: Outcome, after: Outcome, swing: Gap) -> Tenths {
  spec moved = (after.contribution?.units else 1000) - (before.contribution?.units else 1000)
  claim result.units
    == if (after.mark.units - before.mark.units).abs() >= swing * 10 { moved.abs() } else { 0 }

  if not is_swing(after.mark - before.mark, swing) { return 0 }
  ((after.contribution else 100) - (before.contribution else 100)).abs()
}

pub fn is_swing(move: Tenths, swing: Gap) -> Bool { not (-swing * 10 < move.units < swing * 10) }

// A rater who only lifts their partner is already covered by the pair's flag.
pub fn Review.unpaired_drivers(self) -> List<Driver> {
  claim every flag in result { @drivers.has(flag) }
  claim every flag in @drivers {
    result.has(flag)
      or pairs.lists(@pairs, min(flag.rater, flag.member), max(flag.rater, flag.member))
  }

  @drivers.filter(it => not @is_paired(it.rater, it.member))
}

pub fn Review.flag_count(self) -> Int { @pairs.size + @unpaired_drivers().size }

pub fn Review.has_decimals(self) -> Bool { @outcomes.any(it => it.mark.units % 10 != 0) }

pub fn Review.is_paired(self, one: Size, other: Size) -> Bool {
  one != other and @pairs.any(pair => pair.has(one) and pair.has(other))
}

pub fn Review.is_flagged(self, rater: Size) -> Bool {
  claim result
    == (any it in @pairs { it.first == rater or it.second == rater }
      or any it in @drivers { it.rater == rater })

  @pairs.any(pair => pair.has(rater)) or @drivers.any(it => it.rater == rater)
}

// Returns the lowest and highest mark that a member gets, with every form or with any one removed.
pub fn Review.spread(self, member: Size) -> (Mark, Mark) {
  require member < @outcomes.size

  mark = @outcomes[member].mark
  others = @what_ifs.map(what_if => what_if.outcomes[member].mark)
  (min(mark, others.min() else mark), max(mark, others.max() else mark))
}

// Turns a team's mark into a mark for each member.
import ./filling
import ./footing { Amount, even }
import ./grid { Grid }
import ./method

part proofs/marks
part proofs/own_form

pub type Tenths = Decimal(1)
pub type Mark = Tenths where 0 <= it <= 100, "must be from 0 to 100"
pub type UpTo100 = Int where 0 <= it <= 100

pub const mark_hint = "A team mark is a number from 0 to 100, with up to one decimal."

pub fn read_mark(text: Str) -> Mark? { Mark.of(try Tenths.read(text.trim().replace(",", "."))) }

// Writes 68.0 as "68".
pub fn plain(number: Tenths) -> Text {
  claim if number >= 0 { result == figure(number.units) }

  if number.units % 10 == 0 { "{number.units / 10}" } else { "{number}" }
}

// How a number of tenths should be written. The claims hold `plain`, and the feedback, to this.
pub spec fn figure(tenths: Int) -> [u8] {
  whole = signed_decimal(tenths / 10)
  if tenths % 10 == 0 { whole } else { whole + "." + signed_decimal(tenths % 10) }
}

// A percentage of an even share.
pub type Contribution = Tenths where 0 <= it <= 1600

// What the lecturer has decided about marks. `weight` is the percentage of the team mark that
// follows contribution, and the two limits are in marks.
pub data Policy {
  weight: UpTo100 = 50,
  max_gain: UpTo100 = 10,
  max_loss: UpTo100 = 15,
  counts_self: Bool = false,
  has_whole_marks: Bool = false,
}

// Writes a student's mark, or a change in one, as 57.0, or as 57 if marks are whole.
pub fn Policy.written(self, number: Tenths) -> Text {
  if @has_whole_marks { plain(number) } else { "{number}" }
}

pub type Limit = max_gain | max_loss | full_marks

// `contribution` is none for a member whom nobody rated.
pub data Outcome { contribution: Contribution?, mark: Mark, held_by: Limit? = none }

pub fn outcomes(grid: Grid, team_mark: Mark, policy: Policy) -> List<Outcome> {
  claim result.size == grid.forms.size
  claim every outcome in result { is_within_limits(outcome.mark, team_mark, policy) }

  // Each contribution is the one that the method gives, and each mark follows from its own.
  spec exact = method.contributions(grid, policy.counts_self)
  claim every member, outcome in result {
    method.rounds_to(exact[member], outcome.contribution?.units)
  }

  claim every outcome in result { follows_contribution(outcome, team_mark, policy) }

  proof standings_follow_the_method(grid, policy.counts_self)
  forms = filling.filled(grid.shares(policy.counts_self), policy.counts_self)
  standings(forms).map(standing => outcome(standing, team_mark, policy))
}

// Averages the shares that each member received. Those averages are then put on the same footing
// themselves, so that the team's is always an even share.
fn standings(shares: [List<Amount?>]) -> List<Amount?> {
  require filling.is_square(shares)
  claim result.size == shares.size

  footing.shares(filling.averages(shares))
}

fn outcome(standing: Amount?, team_mark: Mark, policy: Policy) -> Outcome {
  claim is_within_limits(result.mark, team_mark, policy)
  claim method.rounds_to(standing, result.contribution?.units)
  claim if standing is none or standing == even { result.mark == team_mark }

  share = standing else return Outcome { contribution: none, mark: team_mark }
  award(team_mark, as_percent(share), policy)
}

// Shares have been rounded down a few times by now. So a hair is added back, and one that's exactly
// halfway between two tenths rounds up, as it would on paper.
pub fn as_percent(share: Amount) -> Contribution {
  (tenth, hair) = (even / 1000, 50)
  Tenths.units((share + tenth / 2 + hair) / tenth)
}

// Returns the mark that a student is given, which is rounded if the lecturer wants whole marks.
pub fn award(team_mark: Mark, contribution: Contribution, policy: Policy) -> Outcome {
  spec to_a_tenth = adjust(team_mark, contribution, policy)
  claim result.contribution == contribution and result.held_by == to_a_tenth.held_by
  claim if policy.has_whole_marks {
    is_made_whole(result.mark, to_a_tenth.mark, team_mark, contribution, policy)
  } else {
    result == to_a_tenth
  }

  // Rounding never takes a mark past a limit or across the team mark, or moves it by a whole mark.
  claim is_within_limits(result.mark, team_mark, policy)
  claim if contribution >= 100 { result.mark >= team_mark }
  claim if contribution <= 100 { result.mark <= team_mark }
  claim if policy.weight == 0 { result.mark == team_mark }
  claim (result.mark.units - to_a_tenth.mark.units).abs() < 10

  adjusted = adjust(team_mark, contribution, policy)
  if not policy.has_whole_marks { return adjusted }

  // These are in whole marks. They only change the nearest one if the team mark has a decimal.
  gain = if contribution > 100 and policy.weight > 0 { policy.max_gain } else { 0 }
  loss = if contribution < 100 and policy.weight > 0 { policy.max_loss } else { 0 }
  (lowest, highest) = ((team_mark.units + 9) / 10 - loss, team_mark.units / 10 + gain)
  if lowest > highest { return adjusted }
  nearest = (adjusted.mark.units + 5) / 10
  Outcome { ..adjusted, mark: Tenths.units(nearest.clamp(lowest, highest) * 10) }
}

// The mark is the nearest whole one that the student may have, and the higher of two that are as
// near. If there's none, they keep the team mark.
spec fn is_made_whole(
  mark: Mark,
  to_a_tenth: Mark,
  team_mark: Mark,
  contribution: Contribution,
  policy: Policy,
) -> Bool {
  off = (mark.units - to_a_tenth.units).abs()
  (mark.units % 10 == 0 or mark == team_mark)
    and may_have(mark.units, team_mark, contribution, policy)
    and every whole in 0..=100 {
      other_off = (whole * 10 - to_a_tenth.units).abs()
      if may_have(whole * 10, team_mark, contribution, policy) {
        mark.units % 10 == 0
          and (off < other_off or (off == other_off and mark.units >= whole * 10))
      }
    }
}

spec fn may_have(tenths: Int, team_mark: Mark, contribution: Contribution, policy: Policy) -> Bool {
  change = tenths - team_mark.units
  change == 0
    or (policy.weight > 0 and contribution > 100 and 0 < change <= policy.max_gain * 10)
    or (policy.weight > 0 and contribution < 100 and 0 < -change <= policy.max_loss * 10)
}

// The mark is worked out from the rounded contribution that the page shows, so that anyone can
// check it with a calculator.
pub fn adjust(team_mark: Mark, contribution: Contribution, policy: Policy) -> Outcome {
  spec change = result.mark.units - team_mark.units
  spec earned = team_mark.units * policy.weight * (contribution.units - 1000)
  claim is_within_limits(result.mark, team_mark, policy)
  claim match result.held_by {
    none => (change * 100_000 - earned).abs() <= 50_000
    some(:max_gain) => change == policy.max_gain * 10 and earned > change * 100_000
    some(:max_loss) => change == -policy.max_loss * 10 and earned < change * 100_000
    some(:full_marks) => result.mark == 100 and earned > change * 100_000
  }

  // Nobody loses marks for doing their share, or gains by doing less.
  claim if contribution >= 100 { result.mark >= team_mark }
  claim if contribution <= 100 { result.mark <= team_mark }

  wanted = team_mark + earned_change(team_mark, contribution, policy.weight)
  highest = team_mark + Tenths.units(policy.max_gain * 10)
  lowest = team_mark - Tenths.units(policy.max_loss * 10)
  if wanted > highest and highest <= 100 {
    return Outcome { contribution, mark: highest, held_by: :max_gain }
  }

  if wanted > 100 {
    return Outcome { contribution, mark: 100, held_by: :full_marks }
  }

  if wanted < lowest {
    return Outcome { contribution, mark: lowest, held_by: :max_loss }
  }

  Outcome { contribution, mark: wanted }
}

// Returns the change before any limit. A half rounds away from zero, so gains and losses are alike.
pub fn earned_change(team_mark: Mark, contribution: Contribution, weight: UpTo100) -> Tenths {
  exact = team_mark.units * weight * (contribution.units - 1000)
  Tenths.units((if exact < 0 { exact - 50_000 } else { exact + 50_000 }) / 100_000)
}

pub spec fn is_within_limits(mark: Mark, team_mark: Mark, policy: Policy) -> Bool {
  -policy.max_loss * 10 <= mark.units - team_mark.units <= policy.max_gain * 10
}

pub spec fn follows_contribution(outcome: Outcome, team_mark: Mark, policy: Policy) -> Bool {
  match outcome.contribution {
    some(contribution) => outcome == award(team_mark, contribution, policy)
    none => outcome.mark == team_mark and outcome.held_by is none
  }
}

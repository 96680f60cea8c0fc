// The short explanation that each student receives.
//
// It's written from the student's own outcome, which holds no text. It doesn't say how many forms
// came in, or mention a flag or a form that was set aside, since in a small team any of those can
// point at one person. Even the team's name is left out, as it may be a member's.
import ./marks { Contribution, Mark, Outcome, Policy, Tenths }
import ./team { Team }

pub fn explanations(team: Team, policy: Policy) -> List<Text> {
  claim result.size == team.members.size

  marks.outcomes(team.grid, team.mark, policy).map(outcome => explain(outcome, team.mark))
}

// Feedback never names a rater. It's the same, word for word, whatever the team and its members are
// called.
pub proof fn names_are_never_used(team: Team, renamed: Team, policy: Policy) {
  require renamed.grid == team.grid and renamed.mark == team.mark
  claim explanations(renamed, policy) == explanations(team, policy)
}

fn explain(outcome: Outcome, team_mark: Mark) -> Text {
  opening = "Your mark is {plain(outcome.mark)}. Your team's mark was {plain(team_mark)}."
  contribution = outcome.contribution
    else return "{opening} There weren't enough peer ratings to adjust it, so you keep the team mark."

  ratings = "Taken together, the peer ratings put your contribution {standing(contribution)}."
  "{opening} {ratings} {effect(outcome, team_mark)}"
}

fn standing(contribution: Contribution) -> Str {
  if contribution >= 115 { return "well above the team's average" }
  if contribution >= 105 { return "above the team's average" }
  if contribution > 100 { return "slightly above the team's average" }
  if contribution == 100 { return "level with the team's average" }
  if contribution > 95 { return "slightly below the team's average" }
  if contribution > 85 { "below the team's average" } else { "well below the team's average" }
}

fn effect(outcome: Outcome, team_mark: Mark) -> Text {
  change = outcome.mark - team_mark
  if change == 0 { return "You keep the team mark." }
  ending = match outcome.held_by {
    none => ""
    some(:max_gain) => ", which is the most that anyone can gain"
    some(:max_loss) => ", which is the most that anyone can lose"
    some(:full_marks) => ", which brings you to full marks"
  }

  "That {if change > 0 { "adds" } else { "takes off" }} {in_marks(change.abs())}{ending}."
}

// Writes 68.0 as "68".
pub fn plain(number: Tenths) -> Text {
  if number.units % 10 == 0 { "{number.units / 10}" } else { "{number}" }
}

pub fn in_marks(number: Tenths) -> Text {
  if number == 1 { "1 mark" } else { "{plain(number)} marks" }
}

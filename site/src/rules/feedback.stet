// The short explanation that each student receives.
//
// It's written from the student's own outcome, which holds no text. It doesn't say how many forms
// came in, or mention a flag or a form that was set aside, since in a small team any of those can
// point at one person. Even the team's name is left out, as it may be a member's.
import ./marks { Contribution, Mark, Outcome, Policy, Tenths, figure, plain }
import ./team { Team }

pub fn explanations(team: Team, policy: Policy) -> List<Text> {
  spec outcomes = marks.outcomes(team.grid, team.mark, policy)
  claim result.size == team.members.size
  claim every member, text in result { tells(text, outcomes[member], team.mark) }

  marks.outcomes(team.grid, team.mark, policy).map(outcome => explain(outcome, team.mark))
}

// Feedback never names a rater. It's the same, word for word, whatever the team and its members are
// called.
pub proof fn names_are_never_used(team: Team, renamed: Team, policy: Policy) {
  require renamed.grid == team.grid and renamed.mark == team.mark
  claim explanations(renamed, policy) == explanations(team, policy)
}

// All that a student is told, word for word. It shares no code with `explain`, so that a slip there
// can't change both.
pub spec fn tells(text: Str, outcome: Outcome, team_mark: Mark) -> Bool {
  opaque

  change = outcome.mark.units - team_mark.units
  reason = match outcome.contribution {
    none => "There weren't enough peer ratings to adjust it, so you keep the team mark.".bytes
    some(it) => "Taken together, the peer ratings put your contribution "
      + level_words(it.units - 1000)
      + " the team's average. "
      + change_words(change, outcome.held_by)
  }

  text
    == "Your mark is "
      + figure(outcome.mark.units)
      + ". Your team's mark was "
      + figure(team_mark.units)
      + ". "
      + reason
}

// These take numbers in tenths.
spec fn level_words(lead: Int) -> [u8] {
  if lead == 0 { return "level with" }
  degree = if lead.abs() >= 150 { "well " } else if lead.abs() < 50 { "slightly " } else { "" }
  degree + if lead > 0 { "above" } else { "below" }
}

spec fn change_words(change: Int, limit: marks.Limit?) -> [u8] {
  if change == 0 { return "You keep the team mark." }
  verb = if change < 0 { "That takes off " } else { "That adds " }
  noun = if change.abs() == 10 { " mark" } else { " marks" }
  verb + figure(change.abs()) + noun + match limit {
    none => "."
    some(:max_gain) if change % 10 != 0 => ", which is the most that anyone in your team can gain."
    some(:max_loss) if change % 10 != 0 => ", which is the most that anyone in your team can lose."
    some(:max_gain) => ", which is the most that anyone can gain."
    some(:max_loss) => ", which is the most that anyone can lose."
    some(:full_marks) => ", which brings you to full marks."
  }
}

fn explain(outcome: Outcome, team_mark: Mark) -> Text {
  claim tells(result, outcome, team_mark)

  opening = "Your mark is {plain(outcome.mark)}. Your team's mark was {plain(team_mark)}."
  contribution = outcome.contribution
    else return "{opening} There weren't enough peer ratings to adjust it, so you keep the team mark."

  ratings = "Taken together, the peer ratings put your contribution {standing(contribution)}."
  "{opening} {ratings} {effect(outcome, team_mark)}"
}

fn standing(contribution: Contribution) -> Str {
  claim result == level_words(contribution.units - 1000) + " the team's average"

  if contribution >= 115 { return "well above the team's average" }
  if contribution >= 105 { return "above the team's average" }
  if contribution > 100 { return "slightly above the team's average" }
  if contribution == 100 { return "level with the team's average" }
  if contribution > 95 { return "slightly below the team's average" }
  if contribution > 85 { "below the team's average" } else { "well below the team's average" }
}

fn effect(outcome: Outcome, team_mark: Mark) -> Text {
  claim result == change_words(outcome.mark.units - team_mark.units, outcome.held_by)

  change = outcome.mark - team_mark
  if change == 0 { return "You keep the team mark." }

  // A whole mark stops short of the limit if the team mark has a decimal. Other teams' may not.
  anyone = if change.units % 10 == 0 { "anyone" } else { "anyone in your team" }
  ending = match outcome.held_by {
    none => ""
    some(:max_gain) => ", which is the most that {anyone} can gain"
    some(:max_loss) => ", which is the most that {anyone} can lose"
    some(:full_marks) => ", which brings you to full marks"
  }

  "That {if change > 0 { "adds" } else { "takes off" }} {in_marks(change.abs())}{ending}."
}

fn in_marks(number: Tenths) -> Text {
  if number == 1 { "1 mark" } else { "{plain(number)} marks" }
}

// The whole class, with a line for each student.
import csv
import fields
import ./course { Course }
import ./feedback
import ./marks { Contribution, Mark, Tenths }
import ./team { Team }

pub data Line {
  team_id: Int,
  member: Size,
  team: Text,
  student: Text,
  team_mark: Mark,
  contribution: Contribution?,
  change: Tenths,
  mark: Mark,
  is_at_limit: Bool,
  has_form: Bool,
  explanation: Text,
}

pub Line is fields.Fields

pub fn lines(course: Course) -> List<Line> {
  course.teams.flat_map(team => lines_for(team, course.policy))
}

fn lines_for(team: Team, policy: marks.Policy) -> List<Line> {
  spec outcomes = marks.outcomes(team.grid, team.mark, policy)
  claim result.size == team.members.size
  claim every member, line in result {
    line.student == team.members[member] and line.mark == outcomes[member].mark
  }

  found = marks.outcomes(team.grid, team.mark, policy)
  explanations = feedback.explanations(team, policy)
  List.filled_by(team.members.size, member => Line {
    team_id: team.id,
    member,
    team: team.name,
    student: team.members[member],
    team_mark: team.mark,
    contribution: found[member].contribution,
    change: found[member].mark - team.mark,
    mark: found[member].mark,
    is_at_limit: found[member].held_by is not none,
    has_form: team.grid.forms[member].ratings.any(rating => rating is not none),
    explanation: explanations[member],
  })
}

// It has no ratings and no flags. The byte-order mark lets Excel read accented names.
pub fn as_csv(course: Course) -> Text {
  var out = csv.Writer.for_people(',', columns: [:words, :words])
  out.write_row(["Team", "Student", "Team mark", "Contribution (%)", "Mark", "Feedback"])
  for line in lines(course) {
    contribution = line.contribution.map(it => "{it}") else ""
    out.write_row([
      line.team,
      line.student,
      "{line.team_mark}",
      contribution,
      "{line.mark}",
      line.explanation,
    ])
  }

  "\u{feff}{out.take_text()}"
}

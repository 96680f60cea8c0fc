// The whole class, with a line for each student.
must not panic

import csv
import fields
import ./course { Course }
import ./feedback
import ./marks { Contribution, Mark, Tenths }
import ./team { Team }

pub data Line {
  team_key: Int,
  member: Size,
  team: Text,
  student: Text,
  student_id: Text,
  team_mark: Mark,
  contribution: Contribution?,
  change: Tenths,
  mark: Mark,
  is_at_limit: Bool,
  has_form: Bool,
  explanation: Text,
}

pub Line is fields.Fields

// There's a line for each student, in order, and everything on it is that student's own.
pub fn lines(course: Course) -> List<Line> {
  claim are_the_lines(result, course.teams, course.policy)

  var all = List<Line>()
  for team in course.teams { all.append(lines_for(team, course.policy)) }

  all
}

spec fn are_the_lines(found: [Line], teams: [Team], policy: marks.Policy) -> Bool {
  team = teams.last() else return found.is_empty()
  start = found.size - team.members.size
  start >= 0
    and are_the_lines(found[..start], teams[..teams.size - 1], policy)
    and every member in 0..team.members.size {
      is_line_of(found[start + member], team, member, policy)
    }
}

spec fn is_line_of(line: Line, team: Team, member: Int, policy: marks.Policy) -> Bool {
  outcome = marks.outcomes(team.grid, team.mark, policy).get(member) else return false
  line.team_key == team.key
    and line.team == team.name
    and line.team_mark == team.mark
    and line.member == member
    and line.student == team.members.get(member)
    and line.student_id == team.ids().get(member)
    and line.contribution == outcome.contribution
    and line.mark == outcome.mark
    and line.change.units == line.mark.units - team.mark.units
    and line.is_at_limit == (outcome.held_by is not none)
    and feedback.tells(line.explanation, outcome, team.mark)
}

fn lines_for(team: Team, policy: marks.Policy) -> List<Line> {
  claim result.size == team.members.size
  claim every member, line in result { is_line_of(line, team, member, policy) }

  found = marks.outcomes(team.grid, team.mark, policy)
  explanations = feedback.explanations(team, policy)
  List.filled_by(team.members.size, member => Line {
    team_key: team.key,
    member,
    team: team.name,
    student: team.members[member],
    student_id: team.id_of(member),
    team_mark: team.mark,
    contribution: found[member].contribution,
    change: found[member].mark - team.mark,
    mark: found[member].mark,
    is_at_limit: found[member].held_by is not none,
    has_form: team.grid.has_form(member),
    explanation: explanations[member],
  })
}

const headings: List<Text> = [
  "Team", "Student", "Team mark", "Contribution (%)", "Mark", "Feedback",
]

// It has no ratings and no flags. The byte-order mark lets Excel read accented names.
pub fn as_csv(course: Course) -> Text {
  claim terminates
  claim before csv.Writer.write_row(_, cells) {
    cells == with_id(headings, "ID", course.has_ids()) or any line in lines(course) {
      cells == with_id(cells_of(line, course.policy), line.student_id, course.has_ids())
    }
  }

  // The IDs' column is left general, so that 007 isn't written as '007 and can still be matched.
  var out = csv.Writer.for_people(',', columns: [:words, :words])
  has_ids = course.has_ids()
  out.write_row(with_id(headings, "ID", has_ids))
  for line in lines(course) {
    out.write_row(with_id(cells_of(line, course.policy), line.student_id, has_ids))
  }

  "\u{feff}{out.take_text()}"
}

// The ID goes after the student, once anyone in the class has one.
fn with_id(take cells: List<Text>, id: Str, has_ids: Bool) -> List<Text> {
  require cells.size >= 2
  claim if has_ids {
    result[..2] == (old cells)[..2] and result[2] == id and result[3..] == (old cells)[2..]
  } else {
    result == old cells
  }

  if has_ids { cells.insert(2, id) }
  cells
}

fn cells_of(line: Line, policy: marks.Policy) -> List<Text> {
  claim result is [team, student, team_mark, percent, mark, explanation]
    and team == line.team
    and student == line.student
    and explanation == line.explanation
    and team_mark == to_one_place(line.team_mark)
    and if policy.has_whole_marks and line.mark.units % 10 == 0 {
      mark == signed_decimal(line.mark.units / 10)
    } else {
      mark == to_one_place(line.mark)
    }
    and match line.contribution {
      some(it) => percent == to_one_place(it)
      none => percent == ""
    }

  contribution = line.contribution.map(it => "{it}") else ""
  written = policy.written(line.mark)
  [line.team, line.student, "{line.team_mark}", contribution, written, line.explanation]
}

spec fn to_one_place(number: Tenths) -> [u8] {
  signed_decimal(number.units / 10) + "." + signed_decimal(number.units % 10)
}

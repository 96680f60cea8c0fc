// Everything that the page saves: a class's teams, and the rules that apply to them all.
import json { Json }
import ./marks { Policy }
import ./paste { is_same_name }
import ./review { Review, Sensitivity }
import ./team { Team, roster_problem }

pub data Course {
  teams: List<Team>,
  policy: Policy = Policy {},
  sensitivity: Sensitivity = Sensitivity {},
}

pub Course is Json

// A backup may have been edited, so its teams have to be ones that the page could have made.
pub fn read_backup(text: Str) -> Course? {
  claim if result is some(course) {
    every it in course.teams { paste.is_roster(it.members) }
  }

  course = try json.try_decode<Course>(text)
  if course.teams.any(it => roster_problem(it.members) is not none) { none } else { course }
}

// Returns the id that the team is given.
pub fn Course.add(edit self, take team: Team) -> Int {
  claim every other in old @teams { other.id != result }
  claim @teams.size == old @teams.size + 1 and (old @teams).is_prefix_of(@teams)
  claim @teams.last() is some(added)
    and added.id == result
    and added.mark == team.mark
    and added.members == team.members
    and added.grid == team.grid

  id = (@teams.map(it => it.id).max() else 0) + 1
  team.id = id
  @teams.push(team)
  id
}

// `seen` is the team as the lecturer saw it. A change knows students by their positions, so it
// isn't made if another tab has just moved them.
pub inline fn Course.change_team(edit self, seen: Team, make_change: pure fn(edit Team)) {
  claim @teams.size == old @teams.size and @policy == old @policy
  claim every place, team in old @teams {
    (team.id == seen.id and team.members == seen.members) or @teams[place] == team
  }

  place = @teams.find_where(it => it.id == seen.id) else return
  if @teams[place].members == seen.members { make_change(edit @teams[place]) }
}

pub fn Course.review_of(self, team: Team) -> Review {
  claim result.outcomes == marks.outcomes(team.grid, team.mark, @policy)

  review.review(team.grid, team.mark, @policy, @sensitivity)
}

// `id` is the team that wants the name, or none for a new one.
pub fn Course.name_problem(self, name: Str, id: Int?) -> Str? {
  if name.is_blank() { return "Give the team a name." }
  if @teams.any(it => it.id != id and is_same_name(it.name, name)) {
    return "Another team has that name."
  }

  none
}

pub fn Course.unused_name(self) -> Text {
  var number = @teams.count(it => not it.is_example) + 1
  while @name_problem("Team {number}", none) is not none { number += 1 }
  "Team {number}"
}

// Everything that the page saves: a class's teams, and the rules that apply to them all.
import json { Json }
import ./marks { Policy }
import ./review { Review, Sensitivity }
import ./team { Team }

pub data Course {
  teams: List<Team>,
  policy: Policy = Policy {},
  sensitivity: Sensitivity = Sensitivity {},
}

pub Course is Json

// Returns the id that the team is given.
pub fn Course.add(edit self, take team: Team) -> Int {
  claim every other in old @teams { other.id != result }

  id = (@teams.map(it => it.id).max() else 0) + 1
  team.id = id
  @teams.push(team)
  id
}

pub fn Course.review_of(self, team: Team) -> Review {
  claim result.outcomes == marks.outcomes(team.grid, team.mark, @policy)

  review.review(team.grid, team.mark, @policy, @sensitivity)
}

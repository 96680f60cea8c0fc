// A team's names, beside the grid that has its ratings.
import json { Json }
import ./grid { Grid, Rating }
import ./marks { Mark }
import ./paste { is_same_name }

pub type Team {
  pub name: Text,
  pub mark: Mark,
  pub readonly members: List<Text>,
  pub readonly grid: Grid,
  pub id: Int = 0,
  pub is_example: Bool = false,
}
  claim @members.size == @grid.forms.size

pub Team is Json

pub fn Team.new(take name: Text, mark: Mark, take members: List<Text>, take grid: Grid) -> Team {
  require members.size == grid.forms.size

  Team { name, mark, members, grid }
}

// A member of a changed team. `was` is their position before, or none for a newcomer.
pub data Seat { name: Text, was: Size? }

pub fn Team.regroup(edit self, seats: [Seat]) {
  @grid = @grid.regrouped(seats.map(seat => seat.was))
  @members = seats.map(seat => seat.name)
}

pub fn Team.rate(edit self, rater: Size, member: Size, rating: Rating?) {
  require rater < @members.size and member < @members.size

  @grid.rate(rater, member, rating)
}

pub fn Team.set_aside(edit self, rater: Size, is_set_aside: Bool) {
  require rater < @members.size

  @grid.set_aside(rater, is_set_aside)
}

// A late form often means pasting the whole grid again, which shouldn't bring back a form that the
// lecturer has set aside.
pub fn Team.keep_decisions_of(edit self, earlier: Team) {
  for index, name in earlier.members {
    if not earlier.grid.forms[index].is_set_aside { continue }
    @set_aside(@members.find_where(it => is_same_name(it, name)) else continue, true)
  }
}

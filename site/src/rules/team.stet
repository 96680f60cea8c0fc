// A team's names, beside the grid that has its ratings.
import ./grid { Grid }
import ./marks { Mark }

pub type Team {
  pub name: Text,
  pub mark: Mark,
  pub readonly members: List<Text>,
  pub readonly grid: Grid,
}
  claim @members.size == @grid.forms.size

pub fn Team.new(take name: Text, mark: Mark, take members: List<Text>, take grid: Grid) -> Team {
  require members.size == grid.forms.size

  Team { name, mark, members, grid }
}

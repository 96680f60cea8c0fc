// A team's names and IDs, beside the grid that has its ratings.
import json { Json }
import ./footing { max_members }
import ./grid { Grid, Rating }
import ./marks { Mark }
import ./names { is_same_name }

pub type Team {
  pub name: Text,
  pub mark: Mark,
  pub readonly members: List<Text>,
  pub readonly grid: Grid,
  // It tells the team from the others in its class. An "ID" is always a student's.
  pub key: Int = 0,
  pub is_example: Bool = false,
  // It's empty if no member has an ID, as in a class that was saved before there were any.
  student_ids: List<Text> = [],
}
  claim @members.size == @grid.forms.size
  claim @student_ids.is_empty() or @student_ids.size == @members.size
  // No other method starts setting forms aside, including one that's added later.
  claim every method except [set_aside] {
    if (old @grid).uses_every_form() { @grid.uses_every_form() }
  }

pub Team is Json { key as "id" }

pub fn Team.new(take name: Text, mark: Mark, take members: List<Text>, take grid: Grid) -> Team {
  require members.size == grid.forms.size

  // So a grid that was made to show a mark without some rater can't become a team's.
  proved require grid.uses_every_form()
  claim result.name == name
    and result.mark == mark
    and result.members == members
    and result.grid == grid

  Team { name, mark, members, grid }
}

// Students are then added with `regroup`.
pub fn Team.empty(take name: Text) -> Team { Team(name, 0, [], Grid.of([]) else never) }

// A member who has no ID has a blank one.
pub fn Team.id_of(self, member: Size) -> Text {
  require member < @members.size

  if @student_ids.is_empty() { "" } else { @student_ids[member] }
}

pub fn Team.ids(self) -> List<Text> {
  claim result.size == @members.size and every member, id in result { id == @id_of(member) }

  List.filled_by(@members.size, member => @id_of(member))
}

// Letter case doesn't matter in an ID, and a blank isn't anyone's.
pub fn is_same_id(one: Str, other: Str) -> Bool {
  not one.is_empty() and not other.is_empty() and is_same_name(one, other)
}

// A team with no IDs is only saved one way, so that it never seems to have changed.
fn as_saved(take ids: List<Text>) -> List<Text> {
  if ids.all(id => id.is_empty()) { [] } else { ids }
}

// A member of a changed team. `was` is their position before, or none for a newcomer.
pub data Seat { name: Text, id: Text, was: Size? }

pub fn Team.can_seat(self, seats: [Seat]) -> Bool {
  seats.size <= max_members and seats.all(seat => @grid.is_source(seat.was))
}

// Each rating stays with its two students, and each form that's set aside with its own.
pub fn Team.regroup(edit self, seats: [Seat]) {
  require @can_seat(seats)
  claim @has_heading_of(old self) and @members == seats.map(seat => seat.name)
  claim every member, seat in seats { @id_of(member) == seat.id }
  claim every rater, from in seats {
    @grid.forms[rater].is_set_aside == (old @grid).is_aside(from.was)
      and every member, to in seats {
        @grid.forms[rater].ratings[member] == (old @grid).written(from.was, to.was)
      }
  }

  @grid = @grid.regrouped(seats.map(seat => seat.was))
  @members = seats.map(seat => seat.name)
  @student_ids = as_saved(seats.map(seat => seat.id))
}

// It has a row for each rater from `top` down, with their ratings of members from `left` on.
pub data Block { top: Size, left: Size, rows: List<List<Rating?>> }

pub fn Block.fits(self, size: Size) -> Bool {
  @top + @rows.size <= size and @rows.all(row => @left + row.size <= size)
}

// Returns what a cell holds once the block has been laid over it.
spec fn Block.over(self, rater: Int, member: Int, under: Rating?) -> Rating? {
  row = @rows.get(rater - @top) else return under
  row.get(member - @left) else under
}

// Only the block's own cells change.
pub fn Team.rate(edit self, block: Block) {
  require block.fits(@members.size)
  spec before = old @grid.forms
  claim @is_same_apart_from_grid(old self)
  claim every rater, form in @grid.forms {
    form.is_set_aside == before[rater].is_set_aside and every member, rating in form.ratings {
      rating == block.over(rater, member, before[rater].ratings[member])
    }
  }

  for down, row in block.rows {
    invariant every rater, form in @grid.forms {
      form.is_set_aside == before[rater].is_set_aside and every member, rating in form.ratings {
        under = before[rater].ratings[member]
        rating == if rater < block.top + down { block.over(rater, member, under) } else { under }
      }
    }

    @grid.rate(block.top + down, block.left, row)
  }
}

// Only these raters' forms are affected, and they keep their ratings.
pub fn Team.set_aside(edit self, raters: [Size], is_set_aside: Bool) {
  require raters.all(rater => rater < @members.size)
  spec before = old @grid.forms
  claim @is_same_apart_from_grid(old self)
  claim every rater, form in @grid.forms {
    form.ratings == before[rater].ratings
      and form.is_set_aside
        == if raters.has(rater) { is_set_aside } else { before[rater].is_set_aside }
  }

  for chosen in raters { @grid.set_aside(chosen, is_set_aside) }
}

// A late form often means pasting the whole grid again, which shouldn't bring back a form that the
// lecturer has set aside. Her decisions and the IDs follow the students' names, wherever their rows
// now are.
pub fn Team.paste_again(edit self, pasted: Team) {
  claim @key == old @key
    and @name == pasted.name
    and @mark == pasted.mark
    and @members == pasted.members
  claim every rater, form in @grid.forms {
    form.ratings == pasted.grid.forms[rater].ratings
      and form.is_set_aside == (old self).has_set_aside(@members[rater])
  }

  claim every member, name in @members {
    any was, it in old @members {
      is_same_name(it, name) and @id_of(member) == (old self).id_of(was)
    } or (@id_of(member) == "" and every it in old @members { not is_same_name(it, name) })
  }

  // The warning that she's given first names just those whose ratings are now gone.
  claim every member, name in old @members {
    (old self).losing(:form, pasted).has(member)
      == ((old self).has_form_from(name) and not @has_form_from(name))
  }

  var next = copy pasted.grid
  for rater, name in pasted.members { next.set_aside(rater, @has_set_aside(name)) }

  student_ids = as_saved(pasted.members.map(name => @id_by_name(name)))
  self = Team { ..pasted, key: @key, grid: next, student_ids }
}

fn Team.id_by_name(self, name: Str) -> Text { @id_of(@member_called(name) else return "") }

pub fn Team.member_called(self, name: Str) -> Size? {
  claim match result {
    some(member) => @members.get(member) is some(it) and is_same_name(it, name)
    none => every it in @members { not is_same_name(it, name) }
  }

  @members.find_where(it => is_same_name(it, name))
}

fn Team.has_set_aside(self, name: Str) -> Bool {
  claim result
    == any rater, form in @grid.forms { form.is_set_aside and is_same_name(@members[rater], name) }

  for rater, form in @grid.forms {
    if form.is_set_aside and is_same_name(@members[rater], name) { return true }
  }

  false
}

// What a student can lose when a grid is pasted again: their whole form, the lecturer's decision to
// set it aside, or their ID. The last two go if the new grid lacks their name.
pub type Loss = form | set_aside | id

// Returns the positions of those who'd have this loss if `pasted` replaced the team.
pub fn Team.losing(self, loss: Loss, pasted: Team) -> List<Size> {
  claim every member in result { member < @members.size }
  claim every member, name in @members {
    is_dropped = every it in pasted.members { not is_same_name(name, it) }
    result.has(member) == match loss {
      :form => @has_form_from(name) and not pasted.has_form_from(name)
      :set_aside => @has_set_aside(name) and is_dropped
      :id => not @id_of(member).is_empty() and is_dropped
    }
  }

  List.filled_by(@members.size, member => Size(member)).filter(member => {
    name = @members[member]
    match loss {
      :form => @has_form_from(name) and not pasted.has_form_from(name)
      :set_aside => @has_set_aside(name) and pasted.member_called(name) is none
      :id => not @id_of(member).is_empty() and pasted.member_called(name) is none
    }
  })
}

fn Team.has_form_from(self, name: Str) -> Bool {
  claim result == any rater, form in @grid.forms {
    is_same_name(@members[rater], name) and any rating in form.ratings { rating is not none }
  }

  for rater, it in @members {
    if is_same_name(it, name) and @grid.has_form(rater) { return true }
  }

  false
}

spec fn Team.has_heading_of(self, other: Team) -> Bool {
  @key == other.key
    and @name == other.name
    and @mark == other.mark
    and @is_example == other.is_example
}

pub spec fn Team.is_same_apart_from_grid(self, other: Team) -> Bool {
  @has_heading_of(other) and @members == other.members and @student_ids == other.student_ids
}

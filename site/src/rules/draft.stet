// What the paste dialog's fields come to: how its text is read, and the team that it would save.
// Throughout, `earlier` is the team that's being replaced, or none for a new one.
must not panic

import ./course { Course }
import ./cutting
import ./layout_guess { Doubt, Guess, guess_layout }
import ./marks { mark_hint, plain, read_mark }
import ./paste { Pasted }
import ./sheet { Cells, Layout }
import ./team { Team }

// All that the lecturer can type or tick, apart from where the names are.
pub data Fields { text: Text, name: Text, mark: Text, raters_are_columns: Bool = false }

pub fn first_fields(text: Str, earlier: Team?, course: Course) -> Fields {
  match earlier {
    some(it) => Fields { text, name: it.name, mark: plain(it.mark) }
    none => Fields { text, name: course.unused_name(), mark: "" }
  }
}

// The text as cells. There are none if it couldn't be cut, and `refusal` then says why.
pub type Draft { cells: Cells, guess: Guess, refusal: Text? = none }

pub fn Draft.new(text: Str) -> Draft {
  cells = cutting.grid_cells(text) catch error {
    return Draft { cells: [], guess: :sure(sheet.no_names), refusal: cutting.advice(error) }
  }

  Draft { guess: guess_layout(cells), cells }
}

pub fn Draft.is_empty(self) -> Bool { @cells.is_empty() }

// Where the lecturer says the names are. It lapses if other text brings a different guess.
pub type Choice { guess: Guess, edges: Layout }

pub fn Draft.choose(self, edges: Layout) -> Choice { Choice { guess: @guess, edges } }

fn Draft.chosen_edges(self, choice: Choice?) -> Layout? {
  if choice?.guess == @guess { choice?.edges } else { none }
}

// Returns where the names are taken to be. Numbers that are in doubt are ratings for now.
pub fn Draft.edges(self, choice: Choice?) -> Layout {
  @chosen_edges(choice) else match @guess {
    :sure(found) => found
    :unsure(doubt) => doubt.as_ratings
  }
}

// The team that's ready has only its members and their ratings so far.
pub type Reading = nothing | unclear(Doubt) | refused(Text) | ready(Team, left_out: List<Text>)

pub fn Draft.read(self, choice: Choice?, raters_are_columns: Bool, earlier: Team?) -> Reading {
  if @refusal is some(reason) { return :refused(reason) }
  if @guess is :unsure(doubt) and @chosen_edges(choice) is none { return :unclear(doubt) }
  if @is_empty() { return :nothing }

  layout = Layout { ..@edges(choice), raters_are_columns }
  Pasted { members, grid, left_out } = paste.read(@cells, layout) catch problem {
    return :refused(problem.message())
  }

  names =
    members else (earlier?.members else List.filled_by(grid.size(), index => "Student {index + 1}"))
  if names.size != grid.size() {
    return :refused(
      "This team has {names.size} students, but that grid has {grid.size()} and no names."
    )
  }

  :ready(Team("", 0, names, grid), left_out)
}

pub data Unfinished { reason: Text }

// Returns the team with its name and mark, or fails with the first thing that's left to do.
pub fn finished(reading: Reading, fields: Fields, earlier: Team?, course: Course) -> Team {
  var team = match reading {
    :ready(found, _) => copy found
    :unclear(_) => fail Unfinished { reason: "Say whether those numbers are labels or ratings." }
    else => fail Unfinished { reason: "Paste a grid that can be read, or a list of names." }
  }

  if course.name_problem(fields.name, earlier?.key) is some(reason) { fail Unfinished { reason } }
  team.name = fields.name.trim()
  team.mark = read_mark(fields.mark) else fail Unfinished { reason: mark_hint }
  team
}

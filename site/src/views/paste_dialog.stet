// Takes a pasted grid, shows how it was read, and then adds a team or replaces one's ratings.
import widgets/dialog
import ../rules/cutting
import ../rules/feedback { plain }
import ../rules/layout_guess { Doubt, Guess, guess_layout }
import ../rules/marks { mark_hint, read_mark }
import ../rules/paste { Pasted }
import ../rules/sheet { Cells, Layout }
import ../rules/team { Block, Team }
import ../store
import ./paste_preview { PastePreview }

// `earlier` is the team to replace, as it was when the dialog opened, or none for a new team.
// `block` is where the text goes if it was pasted into a cell, and she says that it's all ratings
// without changing anything in the dialog.
data Request { earlier: Team?, text: Text, block: Block? }

// Where the lecturer says the names are. It lapses if other text brings a different guess.
data Choice { guess: Guess, edges: Layout }

// There are no cells if the text couldn't be split, and `refusal` then says why.
data Split { cells: Cells, refusal: Text? = none }

type Reading = nothing | unclear(Doubt) | refused(Text) | ready(Team, left_out: List<Text>)

const sample = "\tAna\tBen\tCy\nAna\t\t4\t3\nBen\t5\t\t2\nCy\t4\t4"

var request: Request? = none

pub fn open(take earlier: Team?, text: Str = "", take block: Block? = none) {
  if @request is none { @request = Request { earlier, text, block } }
}

pub view PasteDialog() {
  if @request is some(request) {
    <dialog.AlertDialog class="paste" aria-label="Paste ratings" on.close={@request = none}>
      <PasteForm earlier={request.earlier} first_text={request.text} block={request.block}/>
    </dialog.AlertDialog>
  }
}

view PasteForm(earlier: Team?, first_text: Str, block: Block?) {
  var name = earlier?.name else store.course.unused_name()
  var mark = earlier.map(it => plain(it.mark)) else ""
  var text = Text(first_text)
  var choice: Choice? = none
  var raters_are_columns = false
  var problem = ""

  live is_outdated = earlier is some(team) and not store.course.teams.has(team)
  live is_untouched = earlier is some(team)
    and @text == first_text
    and @name == team.name
    and @mark == plain(team.mark)
    and not @raters_are_columns
  live split = split_up(@text)
  live cells = @split.cells
  live guess = guess_layout(@cells)
  live chosen_edges: Layout? = if @choice?.guess == @guess { @choice?.edges } else { none }
  live edges = @chosen_edges else match @guess {
    :sure(found) => found
    :unsure(doubt) => doubt.as_ratings
  }

  live layout = Layout { ..@edges, raters_are_columns: @raters_are_columns }
  live reading = if @split.refusal is some(reason) {
    Reading.refused(reason)
  } else if @guess is :unsure(doubt) and @chosen_edges is none {
    Reading.unclear(doubt)
  } else {
    read(@cells, @layout, earlier)
  }

  fn choose(chosen: Layout) {
    @choice = Choice { guess: @guess, edges: chosen }
    @problem = ""
  }

  fn answer(chosen: Layout) {
    is_block = chosen == sheet.no_names and @is_untouched and not @is_outdated
    if is_block and earlier is some(team) and block is some(ratings) {
      if store.rate(team, ratings) { @request = none }
    } else {
      choose(chosen)
    }
  }

  fn refuse(reason: Str) { @problem = reason }

  fn submit() {
    if @reading is :unclear(_) {
      return refuse("Say whether those numbers are labels or ratings.")
    }

    :ready(found, _) =
      @reading else return refuse("Paste a grid that can be read, or a list of names.")
    if store.course.name_problem(@name, earlier?.id) is some(reason) { return refuse(reason) }
    team_mark = read_mark(@mark) else return refuse(mark_hint)
    var team = copy found
    team.name = @name.trim()
    team.mark = team_mark
    is_saved = if earlier is some(replaced) {
      store.replace_team(replaced, team)
    } else {
      store.add_team(team)
    }

    if is_saved { @request = none }
  }

  <form on.submit={submit()} on.input={@problem = ""}>
    <h2>
      if earlier is none { "Add a team" } else { "Replace this team’s ratings" }
    </h2>
    if @is_outdated {
      <p class="alert warning" role="status">
        "Another tab has changed or deleted this team. Cancel, check it, and paste again."
      </p>
    }
    <label>
      "Ratings"
      <textarea
        autofocus
        wrap="off"
        spellcheck="false"
        aria-label="Ratings"
        placeholder={sample}
        value={edit @text}
      ></textarea>
      <small>
        "Paste a square of cells from a spreadsheet, with a row for each rater. Any scale will do. Leave out a missing form, or list just the names to start with an empty grid."
      </small>
    </label>
    if not @cells.is_empty() {
      <LayoutChoices
        layout={@edges}
        raters_are_columns={edit @raters_are_columns}
        on.choose={choose(value)}
      />
    }
    match @reading {
      :nothing => {}
      :unclear(doubt) => <Question doubt={doubt} on.choose={answer(value)}/>
      :refused(reason) => <p class="alert warning" role="status">{reason}</p>
      :ready(found, left_out) => <PastePreview found={found} left_out={left_out} earlier={earlier}/>
    }
    <div class="fields">
      <label>"Team name" <input autocomplete="off" value={edit @name}/></label>
      <label>
        "Mark out of 100" <input inputmode="decimal" autocomplete="off" value={edit @mark}/>
      </label>
    </div>
    if not @problem.is_empty() { <p class="alert danger" role="alert">{@problem}</p> }
    <footer>
      <button type="button" on.click={@request = none}>"Cancel"</button>
      <button class="primary">
        if earlier is none { "Add team" } else { "Replace ratings" }
      </button>
    </footer>
  </form>
}

fn split_up(text: Str) -> Split {
  cells = cutting.grid_cells(text) catch error {
    return Split { cells: [], refusal: cutting.advice(error) }
  }

  Split { cells }
}

// The team that's returned has only its members and their ratings so far.
fn read(cells: Cells, layout: Layout, earlier: Team?) -> Reading {
  if cells.is_empty() { return :nothing }
  Pasted { members, grid, left_out } = paste.read(cells, layout) catch problem {
    return :refused(problem.message())
  }

  names =
    members else (earlier?.members else List.filled_by(grid.size(), index => "Student {index + 1}"))
  if names.size != grid.size() {
    return :refused(
      "This team has {names.size} students, but that grid has {grid.size()} and no names."
    )
  }

  :ready(Team("", 0, names, grid), left_out)
}

view Question(doubt: Doubt, on.choose: Layout) {
  <p class="alert warning" role="status">
    "The numbers {doubt.numbers.join(", ")} run along an edge. Are they students’ labels, or ratings?"
  </p>
  <div class="row">
    <button type="button" on.click={on.choose(doubt.as_labels)}>"They’re labels"</button>
    <button type="button" on.click={on.choose(doubt.as_ratings)}>"They’re ratings"</button>
  </div>
}

view LayoutChoices(layout: Layout, edit raters_are_columns: Bool, on.choose: Layout) {
  <div class="choices">
    <label>
      <input
        type="checkbox"
        checked={layout.has_name_row}
        on.change={on.choose(Layout { ..layout, has_name_row: checked })}
      />
      "Names along the top"
    </label>
    <label>
      <input
        type="checkbox"
        checked={layout.has_name_column}
        on.change={on.choose(Layout { ..layout, has_name_column: checked })}
      />
      "Names down the side"
    </label>
    <label>
      <input type="checkbox" checked={edit @raters_are_columns}/>
      "Raters are in columns"
    </label>
  </div>
}

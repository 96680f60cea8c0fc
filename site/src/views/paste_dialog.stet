// Takes a pasted grid, shows how it was read, and then adds a team or replaces one's ratings.
import widgets/dialog
import ../rules/draft { Choice, Draft, Fields }
import ../rules/layout_guess { Doubt }
import ../rules/sheet { Layout }
import ../rules/team { Block, Team }
import ../store
import ./paste_preview { PastePreview }

// Why the dialog was opened. A team is as it was at that moment.
type Purpose =
  | add
  | replace(Team)
  // A block was pasted into a cell, where it fits, but its numbers may be labels.
  | check_block(Team, Block)

data Request { purpose: Purpose, first_fields: Fields }

const sample = "\tAna\tBen\tCy\nAna\t\t4\t3\nBen\t5\t\t2\nCy\t4\t4"

var request: Request? = none

// `earlier` is the team to replace, or none for a new team.
pub fn open(take earlier: Team?, text: Str = "") {
  open_for(if earlier is some(team) { :replace(team) } else { :add }, text)
}

pub fn check_block(take team: Team, take block: Block, text: Str) {
  open_for(:check_block(team, block), text)
}

fn open_for(take purpose: Purpose, text: Str) {
  if @request is not none { return }
  first_fields = draft.first_fields(text, purpose.earlier(), store.course)
  @request = Request { purpose, first_fields }
}

fn close() { @request = none }

fn Purpose.earlier(self) -> Team? {
  if self is :replace(team) | :check_block(team, _) { team } else { none }
}

fn is_outdated(earlier: read Team?) -> Bool {
  earlier is some(team) and not store.course.teams.has(team)
}

fn save(team: Team, earlier: Team?) {
  is_saved = if earlier is some(replaced) {
    store.replace_team(replaced, team)
  } else {
    store.add_team(team)
  }

  if is_saved { close() }
}

// A block goes straight in if she says that it's all ratings, and has changed nothing in the
// dialog. Otherwise this returns false, and the dialog goes on as it does for any other grid.
fn settles_block(request: Request, fields: Fields, answer: Layout) -> Bool {
  :check_block(team, block) = request.purpose else return false
  if answer != sheet.no_names or fields != request.first_fields or is_outdated(team) {
    return false
  }

  if store.rate(team, block) { close() }
  true
}

pub view PasteDialog() {
  if @request is some(request) {
    <dialog.AlertDialog class="paste" aria-label="Paste ratings" on.close={close()}>
      <PasteForm request={request}/>
    </dialog.AlertDialog>
  }
}

view PasteForm(request: Request) {
  var fields = request.first_fields
  var choice: Choice? = none
  var problem = ""

  live earlier = request.purpose.earlier()
  live has_changed_elsewhere = is_outdated(@earlier)
  live pasted = Draft(@fields.text)
  live reading = @pasted.read(@choice, @fields.raters_are_columns, @earlier)

  fn choose(edges: Layout) {
    @choice = @pasted.choose(edges)
    @problem = ""
  }

  fn answer(edges: Layout) {
    if not settles_block(request, @fields, edges) { choose(edges) }
  }

  fn submit() {
    team = draft.finished(@reading, @fields, @earlier, store.course) catch unfinished {
      @problem = unfinished.reason
      return
    }

    save(team, @earlier)
  }

  <form on.submit={submit()} on.input={@problem = ""}>
    <h2>
      if @earlier is none { "Add a team" } else { "Replace this team’s ratings" }
    </h2>
    if @has_changed_elsewhere {
      <p class="alert warning" role="status">
        "Another tab has changed or deleted this team. Cancel, check it, and paste again."
      </p>
    }
    <label>
      "Ratings"
      <textarea
        autofocus
        wrap="off"
        spellcheck="false"
        aria-label="Ratings"
        placeholder={sample}
        value={edit @fields.text}
      ></textarea>
      <small>
        "Paste a square of cells from a spreadsheet, with a row for each rater. Any scale will do. Leave out a missing form, or list just the names to start with an empty grid."
      </small>
    </label>
    if not @pasted.is_empty() {
      <LayoutChoices
        layout={@pasted.edges(@choice)}
        raters_are_columns={edit @fields.raters_are_columns}
        on.choose={choose(value)}
      />
    }
    match @reading {
      :nothing => {}
      :unclear(doubt) => <Question doubt={doubt} on.choose={answer(value)}/>
      :refused(reason) => <p class="alert warning" role="status">{reason}</p>
      :ready(found, left_out) => <PastePreview
        found={found}
        left_out={left_out}
        earlier={@earlier}
      />
    }
    <div class="fields">
      <label>"Team name" <input autocomplete="off" value={edit @fields.name}/></label>
      <label>
        "Mark out of 100" <input inputmode="decimal" autocomplete="off" value={edit @fields.mark}/>
      </label>
    </div>
    if not @problem.is_empty() { <p class="alert danger" role="alert">{@problem}</p> }
    <footer>
      <button type="button" on.click={close()}>"Cancel"</button>
      <button class="primary">
        if @earlier is none { "Add team" } else { "Replace ratings" }
      </button>
    </footer>
  </form>
}

view Question(doubt: Doubt, on.choose: Layout) {
  <p class="alert warning" role="status">
    "The numbers {doubt.numbers.join(", ")} run along an edge. Are they students’ labels, or ratings?"
  </p>
  <div class="row">
    <button type="button" on.click={on.choose(doubt.as_labels)}>"They’re labels"</button>
    <button type="button" on.click={on.choose(doubt.as_ratings)}>"They’re ratings"</button>
  </div>
}

view LayoutChoices(layout: Layout, edit raters_are_columns: Bool, on.choose: Layout) {
  <div class="choices">
    <label>
      <input
        type="checkbox"
        checked={layout.has_name_row}
        on.change={on.choose(Layout { ..layout, has_name_row: checked })}
      />
      "Names along the top"
    </label>
    <label>
      <input
        type="checkbox"
        checked={layout.has_name_column}
        on.change={on.choose(Layout { ..layout, has_name_column: checked })}
      />
      "Names down the side"
    </label>
    <label>
      <input type="checkbox" checked={edit @raters_are_columns}/>
      "Raters are in columns"
    </label>
  </div>
}

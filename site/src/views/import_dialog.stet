// Takes a class list or a table of forms, shows what it would change, and then imports it.
import uploads
import widgets/dialog
import ../rules/class_list
import ../rules/course { Course }
import ../rules/import_table { Ignored, Table }
import ../rules/submissions { Import, Pick }
import ../store
import ./forms_preview { FormsPreview }
import ./list_preview { ListChanges, ListProblems }
import ./samples { Samples }
import ./words

// What the table would do to the class as it is now.
type Plan =
  | nothing
  | refused(Text)
  | bad_list(List<class_list.Problem>)
  | list(Course)
  | forms(Import)

var is_open = false
var text = ""

pub fn open(table: Str = "") {
  @is_open = true
  @text = table
}

pub view ImportDialog() {
  if @is_open {
    <dialog.AlertDialog class="import" aria-label="Import a table" on.close={@is_open = false}>
      <ImportForm/>
    </dialog.AlertDialog>
  }
}

view ImportForm() {
  var picks = List<Pick>()
  var is_unreadable = false

  live table = import_table.read(@text)
  live ignored = if @table is :class_list(_, it) | :forms(_, it) { it } else { Ignored {} }
  live plan = plan_for(@table, store.course, @picks)
  live imported: Course? = match @plan {
    :list(after) => after
    :forms(found) => found.after
    else => none
  }

  action open_file(file: File) {
    restart if running

    contents = await Files.read_text(file)
    @text = contents else ""
    @is_unreadable = contents is none
  }

  fn submit() {
    after = @imported else return
    if store.take_import(after) { @is_open = false }
  }

  // It isn't a form, since Enter in a student's picker would then import the table.
  <div class="body">
    <h2>"Import a class list, or its forms"</h2>
    <label>
      "Table"
      <textarea
        autofocus
        wrap="off"
        spellcheck="false"
        aria-label="Table"
        placeholder="Paste it with its headings."
        value={edit @text}
      ></textarea>
    </label>
    <div>
      <uploads.FileButton
        class="small"
        accept=".csv,.tsv,.txt"
        multiple={false}
        on.files={if value.first() is some(file) { open_file(file) }}
      >
        "Open a CSV file"
      </uploads.FileButton>
    </div>
    if @is_unreadable and @plan is :nothing {
      <p class="alert warning" role="status">
        "That file can’t be read. Save it as “CSV UTF-8”, or copy its cells and paste them here."
      </p>
    }
    if @imported == store.course { <p class="alert" role="status">"Nothing would change."</p> }
    <IgnoredCells ignored={@ignored}/>
    match @plan {
      :nothing => <Samples on.choose={@text = value}/>
      :refused(reason) => <p class="alert warning" role="status">{reason}</p>
      :bad_list(problems) => <ListProblems problems={problems}/>
      :list(after) => <ListChanges before={store.course} after={after}/>
      :forms(found) => <FormsPreview before={store.course} found={found} picks={edit @picks}>
        <HalfPairs ignored={@ignored}/>
      </FormsPreview>
    }
    <footer>
      <button on.click={@is_open = false}>"Cancel"</button>
      <button
        class="primary"
        on.click={submit()}
        disabled={@imported is none or @imported == store.course}
      >
        "Import"
      </button>
    </footer>
  </div>
}

view IgnoredCells(ignored: Ignored) {
  columns = words.listed(ignored.spares.map(heading => "“{heading}”"))
  lines = words.listed(ignored.lines.map(line => "{line}"))

  if not ignored.spares.is_empty() {
    <p class="alert warning" role="status">
      if ignored.spares.size == 1 { "The column {columns} is" } else { "The columns {columns} are" }
      " ignored."
    </p>
  }
  if not ignored.lines.is_empty() {
    <p class="alert warning" role="status">
      "Something under no heading is ignored, on "
      if ignored.lines.size == 1 { "line {lines}." } else { "lines {lines}." }
    </p>
  }
}

view HalfPairs(ignored: Ignored) {
  for index, heading in ignored.half_pairs key index {
    <p class="alert warning">
      "The column “{heading}” is ignored, since the other half of its pair is missing."
    </p>
  }
}

fn plan_for(table: Table, course: Course, picks: [Pick]) -> Plan {
  match table {
    :nothing => :nothing
    :refused(reason) => :refused(reason)
    :class_list(rows, _) =>
      :list(class_list.applied(course, rows) catch refusal { return :bad_list(refusal.problems) })
    :forms(rows, _) => :forms(submissions.import_into(course, rows, picks))
  }
}

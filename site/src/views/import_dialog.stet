// Takes a class list or a table of forms, shows what it would change, and then imports it.
import widgets/dialog
import widgets/toasts
import ../rules/class_list
import ../rules/course { Course }
import ../rules/import_table { Table }
import ../rules/submissions { Import, Pick }
import ../store
import ./forms_preview { FormsPreview }
import ./list_preview { ListChanges, ListProblems }

// What the table would do to the class as it is now.
type Plan =
  | nothing
  | refused(Text)
  | bad_list(List<class_list.Problem>)
  | list(Course)
  | forms(Import, unpaired: List<Text>)

// It's the text that the dialog opened with, or none while it's closed.
var request: Text? = none

pub fn open(text: Str = "") { @request = text }

pub view ImportDialog() {
  if @request is some(text) {
    <dialog.AlertDialog class="import" aria-label="Import a table" on.close={@request = none}>
      <ImportForm first_text={text}/>
    </dialog.AlertDialog>
  }
}

view ImportForm(first_text: Str) {
  var text = Text(first_text)
  var picks = List<Pick>()

  live table = import_table.read(@text)
  live plan = plan_for(@table, store.course, @picks)
  live imported: Course? = match @plan {
    :list(after) => after
    :forms(found, _) => found.after
    else => none
  }

  fn submit() {
    after = @imported else return
    if not store.take_import(after) { return }
    @request = none
    toasts.show("Imported. Undo takes it all back.", kind: :success)
  }

  // It isn't a form, since Enter in a student's picker would then import the table.
  <div class="body">
    <h2>"Import a class list, or its forms"</h2>
    <label>
      "Table"
      <textarea
        autofocus
        wrap="off"
        spellcheck="false"
        aria-label="Table"
        placeholder="Paste a table, with its headings in the top row."
        value={edit @text}
      ></textarea>
    </label>
    if @imported == store.course { <p class="alert" role="status">"Nothing would change."</p> }
    match @plan {
      :nothing => {}
      :refused(reason) => <p class="alert warning" role="status">{reason}</p>
      :bad_list(problems) => <ListProblems problems={problems}/>
      :list(after) => <ListChanges before={store.course} after={after}/>
      :forms(found, unpaired) =>
        <FormsPreview before={store.course} found={found} unpaired={unpaired} picks={edit @picks}/>
    }
    <footer>
      <button on.click={@request = none}>"Cancel"</button>
      <button class="primary" on.click={submit()} disabled={@imported is none or @imported == store.course}>
        "Import"
      </button>
    </footer>
  </div>
}

fn plan_for(table: Table, course: Course, picks: [Pick]) -> Plan {
  match table {
    :nothing => :nothing
    :refused(reason) => :refused(reason)
    :class_list(rows) =>
      :list(class_list.applied(course, rows) catch refusal { return :bad_list(refusal.problems) })
    :forms(rows, unpaired) => :forms(submissions.import_into(course, rows, picks), unpaired)
  }
}

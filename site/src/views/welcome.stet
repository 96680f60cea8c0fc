// What a newcomer sees: a word about the examples, or an invitation if there are no teams.
import icons { Icon }
import ../store
import ./import_dialog
import ./paste_dialog
import ./samples { Samples }

pub view ExampleNotice(children: view()) {
  <div class="notice">
    <p>children()</p>
    <button class="small" on.click={store.remove_examples()}>"Remove the examples"</button>
  </div>
}

pub view ImportOffer() {
  // This only matters on a narrow screen, where the samples would push the example's grid away.
  var is_unfolded = false

  <section class="panel offer" aria-label="Importing">
    <div class="pitch">
      <p>"Have a whole class? Import its list, and then its forms as they come in."</p>
      <div class="row">
        <button class="small" on.click={import_dialog.open()}>"Import your class"</button>
        <button
          class="small unfold"
          aria-expanded={@is_unfolded}
          on.click={@is_unfolded = not @is_unfolded}
        >
          if @is_unfolded { "Hide samples" } else { "Show samples" }
        </button>
      </div>
    </div>
    <div class="fold" class.unfolded={@is_unfolded}>
      <Samples on.choose={import_dialog.open(table: value)}/>
    </div>
  </section>
}

pub view NoTeams() {
  <section class="panel invitation">
    <Icon name={icons.clipboard_paste}/>
    <h1>"Paste your first team"</h1>
    <p>
      "Copy a square of ratings from your spreadsheet, with a row for each rater, and paste it anywhere on this page."
    </p>
    <div class="row">
      <button on.click={paste_dialog.open(none)}>"Paste ratings"</button>
      <button class="ghost" on.click={store.add_examples()}>"Show the examples"</button>
    </div>
  </section>
  <ImportOffer/>
}

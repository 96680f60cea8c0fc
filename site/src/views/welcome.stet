// What a newcomer sees: a word about the examples, or an invitation if there are no teams.
import icons { Icon }
import ../store
import ./import_dialog
import ./paste_dialog
import ./samples { Samples }

pub view ExampleNotice(children: view()) {
  <div class="notice">
    <p>children()</p>
    <button class="small" on.click={store.remove_examples()}>"Remove the examples"</button>
  </div>
}

pub view ImportOffer() {
  <section class="panel offer" aria-label="Importing">
    <div class="pitch">
      <p>"Have a whole class? Import its list, and then its forms as they come in."</p>
      <button class="small" on.click={import_dialog.open()}>"Import your class"</button>
    </div>
    <Samples on.choose={import_dialog.open(table: value)}/>
  </section>
}

pub view NoTeams() {
  <section class="panel invitation">
    <Icon name={icons.clipboard_paste}/>
    <h1>"Paste your first team"</h1>
    <p>
      "Copy a square of ratings from your spreadsheet, with a row for each rater, and paste it anywhere on this page."
    </p>
    <div class="row">
      <button on.click={paste_dialog.open(none)}>"Paste ratings"</button>
      <button class="ghost" on.click={store.add_examples()}>"Show the examples"</button>
    </div>
  </section>
  <ImportOffer/>
}

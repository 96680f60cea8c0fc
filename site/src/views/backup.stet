// The class as a file, to keep as a record or to carry to another computer.
import browser
import json
import uploads
import widgets/dialog
import widgets/toasts
import ../rules/course { Course, read_backup }
import ../rules/examples { example_course }
import ../store

pub view Backup() {
  <section class="panel" aria-label="Backup">
    <header>
      <p class="legend">
        "This class is saved in this browser only. A backup has every rating, so keep it from students."
      </p>
      <div class="row">
        <button
          class="small"
          on.click={Files.download(File([json.encode(store.course)], "peer-ratings.json"))}
        >
          "Save a backup"
        </button>
        <uploads.FileButton
          class="small"
          accept=".json"
          on.files={if value.first() is some(file) { open(file) }}
        >
          "Open a backup"
        </uploads.FileButton>
        <button
          class="small ghost"
          disabled={store.course.teams.is_empty()}
          on.click={delete_all()}
        >
          "Delete all teams"
        </button>
      </div>
    </header>
  </section>
}

pub view UnreadableNotice() {
  fn download() {
    text = store.saved_text() else return
    Files.download(File([text], "peer-ratings-unreadable.json"))
  }

  <div class="alert danger" role="alert">
    <p>
      "The class that’s saved in this browser can’t be read, so these are the examples. Your next change will replace it."
    </p>
    <button class="small" on.click={download()}>"Download what was saved"</button>
  </div>
}

action open(file: File) {
  skip if running

  text = await Files.read_text(file)
  course = read_backup(text else "") else return toasts.show(
    "That isn’t a backup from this page, so nothing has changed.",
    kind: :error,
  )

  // Anything is her work, apart from the usual settings and examples that she hasn't touched.
  untouched = Course { teams: store.course.teams.filter(team => example_course.teams.has(team)) }
  has_work = store.course != untouched
  detail = "The backup’s teams and limits will replace those that are here."
  if has_work
      and not await dialog.confirm("Replace this class?", detail: detail, accept: "Replace") {
    return
  }

  store.restore(course)
}

action delete_all() {
  skip if running

  detail = "Their names and ratings will be removed from this browser."
  if await dialog.confirm(
    "Delete all teams?",
    detail: detail,
    accept: "Delete",
    is_destructive: true,
  ) {
    store.delete_all_teams()
  }
}

// Renames a team and its students, edits their IDs, and adds or removes a student. Nothing changes
// until Save.
import icons { Icon }
import unicode
import widgets/dialog
import widgets/toasts
import ../rules/footing { max_members }
import ../rules/names { roster_problem }
import ../rules/team { Seat, Team }
import ../store

// `was` is the student's position in the saved team, or none for one who's being added.
data Entry { key id: Int, name: Text, student_id: Text, was: Size? }

pub view TeamDialog(team: Team, on.close) {
  var name = team.name
  var entries = List.filled_by(team.members.size, member => Entry {
    id: member,
    name: team.members[member],
    student_id: team.id_of(member),
    was: member,
  })

  var next_id: Int = team.members.size
  var problem = ""

  fn add_student() {
    @entries.push(Entry { id: @next_id, name: "", student_id: "", was: none })
    @next_id += 1
  }

  fn refuse(reason: Str) { @problem = reason }

  fn save() {
    seats = @entries.map(entry => Seat {
      name: entry.name.trim(),
      id: unicode.trim(entry.student_id),
      was: entry.was,
    })

    if store.course.name_problem(@name, team.key) is some(reason) { return refuse(reason) }
    if roster_problem(seats.map(seat => seat.name)) is some(reason) { return refuse(reason) }
    if store.course.id_problem(seats.map(seat => seat.id), team.key) is some(reason) {
      return refuse(reason)
    }

    if store.edit_team(team, @name.trim(), seats) { on.close() }
  }

  fn delete() {
    on.close()
    if store.delete_team(team.key) { toasts.show("Deleted {team.name}. Undo brings it back.") }
  }

  <dialog.AlertDialog aria-label="Edit team" on.close={on.close()}>
    <form on.submit={save()} on.input={@problem = ""}>
      <h2>"Edit team"</h2>
      <label>"Team name" <input autocomplete="off" value={edit @name}/></label>
      <div class="students" role="group" aria-label="Students" tabindex="-1">
        <span>"Students, and their IDs if you use any"</span>
        for index, entry in @entries {
          <div class="student">
            <input
              autocomplete="off"
              autofocus={entry.was is none}
              aria-label="Student {index + 1}"
              value={edit @entries[index].name}
            />
            <input
              autocomplete="off"
              spellcheck="false"
              placeholder="ID"
              aria-label="ID of student {index + 1}"
              value={edit @entries[index].student_id}
            />
            <button
              type="button"
              class="ghost icon"
              aria-label="Remove student {index + 1}"
              disabled={@entries.size <= 2}
              on.click={@entries.retain(other => other.id != entry.id)}
            >
              <Icon name={icons.x}/>
            </button>
          </div>
        }
        <button
          type="button"
          class="ghost small"
          disabled={@entries.size >= max_members}
          on.click={add_student()}
        >
          <Icon name={icons.plus}/>"Add a student"
        </button>
        <small class="muted">
          "Removing a student also removes the ratings that they gave and received."
        </small>
      </div>
      if not @problem.is_empty() { <p class="alert danger" role="alert">{@problem}</p> }
      <footer>
        <button type="button" class="ghost delete" on.click={delete()}>"Delete team"</button>
        <button type="button" on.click={on.close()}>"Cancel"</button>
        <button class="primary">"Save"</button>
      </footer>
    </form>
  </dialog.AlertDialog>
}

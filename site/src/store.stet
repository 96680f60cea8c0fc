// The page's state. Every change to the class goes through here, is saved at once and can be
// undone. A change that gives a Bool returns false if it was refused, and she's then been told.
import storage
import extra/undo
import widgets/toasts
import ./rules/course { Course }
import ./rules/examples { example_course }
import ./rules/marks { Mark }
import ./rules/review { Review }
import ./rules/setting { Setting }
import ./rules/team { Block, Seat, Team }

const storage_key = "course"

live saved = storage.slot(storage_key, example_course, on.outside_change: forget_history())
pub live course: Course = @saved.value
pub live reviews: List<Review> = @course.teams.map(it => @course.review_of(it))

// The examples stand in for a saved class that can't be read, until the next change replaces it.
pub live is_unreadable = @saved.is_unreadable

var chosen_key = 0
pub var shows_class = false

// The first team stands in until one is chosen, and whenever the chosen one has gone.
pub live team: Team? =
  @course.teams.get(@course.teams.find_where(it => it.key == @chosen_key) else 0)

pub var history = undo.History<Course>.new(max_steps: 200)

// The setting that the latest step changed. More changes to it join that step, as a slider's do.
var last_setting: Setting? = none

pub fn show_team(key: Int) {
  @chosen_key = key
  @shows_class = false
}

pub fn show_class() { @shows_class = true }

pub fn set(setting: Setting, amount: Int) {
  change(it => setting.apply(amount, edit it), setting: setting)
}

pub fn count_self_ratings(counts_self: Bool) { change(it => it.policy.counts_self = counts_self) }

pub fn give_whole_marks(is_on: Bool) { change(it => it.policy.has_whole_marks = is_on) }

pub fn add_team(added: Team) -> Bool {
  if not change(it => _ = it.add(added)) { return false }
  if @course.teams.last() is some(newest) { show_team(newest.key) }
  true
}

// All of the team is replaced, so all of it has to be as she saw it.
pub fn replace_team(seen: Team, pasted: Team) -> Bool {
  if not @course.teams.has(seen) { return refuse() }
  change_team(seen, it => it.paste_again(pasted))
}

// An example that the lecturer has reshaped is hers now, and isn't removed with the others.
pub fn edit_team(seen: Team, name: Str, seats: [Seat]) -> Bool {
  change_team(seen, it => {
    it.name = name
    it.regroup(seats)
    if it.name != seen.name or it.members != seen.members or it.ids() != seen.ids() {
      it.is_example = false
    }
  })
}

pub fn delete_team(key: Int) -> Bool { change(it => it.teams.retain(other => other.key != key)) }

// The slot keeps a copy of any text that it couldn't read in full, and that has names in it too.
pub fn delete_all_teams() {
  if not change(it => it.teams.clear()) { return }
  _ = Storage.set(:local, "{storage_key}.unread", none)
  _ = Storage.set(:local, "{storage_key}.replaced", none)
}

pub fn saved_text() -> Text? { Storage.get(:local, storage_key) }

// The teams are numbered afresh, since a file's keys can't be trusted to differ.
pub fn restore(backup: Course) {
  change(it => {
    it = Course { ..backup, teams: [] }
    for restored in backup.teams { _ = it.add(restored) }
  })
}

// `imported` has to have been worked out from the class as it's now shown.
pub fn take_import(imported: Course) -> Bool {
  if not change(it => it = copy imported) { return false }
  show_class()
  true
}

pub fn remove_examples() { change(it => it.teams.retain(other => not other.is_example)) }

pub fn add_examples() {
  change(it => for example in example_course.teams { _ = it.add(example) })
}

pub fn set_team_mark(seen: Team, mark: Mark) { change_team(seen, it => it.mark = mark) }

pub fn rate(seen: Team, block: Block) -> ignorable Bool { change_team(seen, it => it.rate(block)) }

pub fn set_aside(seen: Team, raters: [Size], is_set_aside: Bool) {
  change_team(seen, it => it.set_aside(raters, is_set_aside))
}

fn change_team(seen: Team, make_change: pure fn(edit Team)) -> ignorable Bool {
  if @course.place_of(seen) is none { return refuse() }
  change(it => change_one(edit it, seen, make_change))
}

fn change_one(edit latest: Course, seen: Team, make_change: pure fn(edit Team)) {
  claim latest.teams.size == old latest.teams.size and latest.policy == old latest.policy
  claim every place, it in old latest.teams {
    (it.key == seen.key and it.members == seen.members) or latest.teams[place] == it
  }

  place = latest.place_of(seen) else panic("the team has just been found")
  make_change(edit latest.teams[place])
}

fn change(make_change: pure fn(edit Course), setting: Setting? = none) -> ignorable Bool {
  before = copy @course
  var after = copy before
  make_change(edit after)
  if not save(after) { return false }
  if after == before { return true }

  if setting is none or setting != @last_setting { @history.record(before) }
  @last_setting = setting
  true
}

// A tab that the browser has frozen misses other tabs' saves. So nothing is saved over a class that
// this tab hasn't shown.
fn save(next: Course) -> Bool {
  shown = copy @course
  was_shown = @saved.change(latest => {
    if latest != shown { return false }
    latest = copy next
    true
  })

  was_shown or refuse()
}

fn refuse() -> Bool {
  toasts.show(
    "Another tab had changed this class, so that wasn’t done. Check, and try again.",
    kind: :error,
    duration: 15s,
  )
  false
}

pub fn undo_step() {
  var restored = copy @course
  if @history.undo(edit restored) { go_back_to(restored) }
}

pub fn redo_step() {
  var restored = copy @course
  if @history.redo(edit restored) { go_back_to(restored) }
}

// The team that's affected is brought into view, so that no mark changes unseen.
fn go_back_to(restored: Course) {
  changed_key = restored.teams.first_where(it => not @course.teams.has(it))?.key
  @last_setting = none
  if save(restored) and changed_key is some(key) { show_team(key) }
}

// Another tab has changed the class, and to undo now would erase its work.
fn forget_history() {
  @history.clear()
  @last_setting = none
}

// Lets the lecturer say whom an unknown or ambiguous cell meant.
import unicode
import widgets/combobox
import ../rules/directory { Student }
import ../rules/submissions { Mention }

// The list draws every option, so the rest of a large class is reached by typing.
const most_options = 100

// Typing takes back the pick, which `on.pick` hears as none.
pub view StudentPicker(label: Str, mention: Mention, among: List<Student>, on.pick: Student?) {
  var typed = ""

  live options = offered(@typed, mention.matches, among)

  fn type_in(text: Str) {
    @typed = text
    if mention.picked is not none { on.pick(none) }
  }

  fn pick(student: Student) {
    @typed = ""
    on.pick(student)
  }

  <combobox.Combobox
    aria-label={label}
    placeholder="Pick who was meant"
    text={mention.picked.map(it => described(it)) else @typed}
    options={@options}
    on.input={type_in(value)}
    on.pick={pick(value)}
  >
    view row(student) { {described(student)} }
  </combobox.Combobox>
}

// Those whom the cell could mean come first.
fn offered(typed: Str, matches: [Student], among: [Student]) -> List<Student> {
  key = unicode.name_key(typed)
  var found = matches.filter(it => fits(it, key))
  for student in among {
    if found.size >= most_options { break }
    if fits(student, key) and not matches.has(student) { found.push(student) }
  }

  found
}

fn fits(student: Student, key: Str) -> Bool {
  key.is_empty() or unicode.name_key(described(student)).contains(key)
}

fn described(student: Student) -> Text {
  id = if student.id.is_empty() { "" } else { ", {student.id}" }
  "{student.name} ({student.team_name}{id})"
}

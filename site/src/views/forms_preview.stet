// What a table of forms would change, and which of its rows are skipped.
import ../rules/course { Course }
import ../rules/directory { Student }
import ../rules/forms_summary
import ../rules/submissions { Import, Mention, Pick, Reading }
import ./student_picker { StudentPicker }
import ./words

// `children` are any notices about the table's columns, which go between the summary and the lists.
pub view FormsPreview(before: Course, found: Import, edit picks: List<Pick>, children: view()) {
  live class = directory.students(before)
  live summary = forms_summary.summary(before, found)
  live skipped = found.readings.count(it => it.sound is none)

  <p class="summary" role="status">
    "This table has {@summary.new.size.with_noun("new form", "new forms")}."
    if @skipped > 0 { " {@skipped.with_noun("line is", "lines are")} skipped." }
  </p>
  if before.teams.all(it => it.is_example) {
    <p class="alert warning">
      "Forms are only matched with your own teams, and there are none yet. Import a class list first."
    </p>
  }
  children()
  <Students class="changed" title="Existing ratings would change" students={@summary.changed}/>
  if not @summary.repeats.is_empty() {
    <section class="repeats">
      <h3>"Submitted more than once"</h3>
      <ul>
        for index, it in @summary.repeats key index {
          <li>
            "{label(it.student)}, on lines {words.listed(it.lines.map(line => "{line}"))}. "
            if it.used is some(line) { "Line {line} is used." } else { "None is used." }
          </li>
        }
      </ul>
    </section>
  }
  <ul class="problems" aria-label="Problems">
    for reading in found.readings key reading.row.line {
      // A row that a pick has mended stays here, so that the pick can be checked and changed.
      if reading.sound is none or not reading.mentions().all(it => it.is_clear()) {
        <Problems reading={reading} class={@class} picks={edit @picks}/>
      }
    }
  </ul>
  <Students class="missing" title="Would still have no form" students={@summary.missing}/>
}

view Students(title: Str, students: List<Student>, ...section) {
  if students.is_empty() { return }

  <section ...>
    <h3>"{title}: {students.size}"</h3>
    <ul class="names">
      for student in students key (student.team, student.member) { <li>{label(student)}</li> }
    </ul>
  </section>
}

view Problems(reading: Reading, class: List<Student>, edit picks: List<Pick>) {
  live team = class.filter(it => it.team == reading.rater.student()?.team)

  fn pick(entry: Size?, student: Student?) {
    @picks.retain(it => it.row != reading.row or it.entry != entry)
    if student is some(meant) {
      @picks.push(Pick { row: reading.row, entry, student: meant })
    }
  }

  <li class.skipped={reading.sound is none}>
    <div class="line">
      <b>
        "Line {reading.row.line} is {if reading.sound is none { "skipped" } else { "no longer skipped" }}"
      </b>
      if reading.rater.student() is some(rater) {
        ": the form of {rater.name} in {rater.team_name}"
      }
    </div>
    for mention in reading.mentions() key mention.entry {
      if mention.is_clear() { continue }
      who = if mention.entry is none { "the rater" } else { "“{mention.written}”" }
      <div class="doubt">
        <p>{doubt(mention, reading)}</p>
        <StudentPicker
          label="Who is {who} on line {reading.row.line}?"
          mention={mention}
          among={if mention.entry is none { class } else { @team }}
          on.pick={pick(mention.entry, value)}
        />
      </div>
    }
    for index, problem in reading.problems key index { <p>{problem}</p> }
  </li>
}

fn doubt(mention: Mention, reading: Reading) -> Text {
  who = if mention.entry is none { "The rater “{mention.written}”" } else { "“{mention.written}”" }
  if not mention.matches.is_empty() {
    return "{who} could be {mention.matches.map(it => label(it)).join(" or ")}."
  }

  if mention.entry is not none and reading.rater.student() is some(rater) {
    return "{who} isn’t in {rater.team_name}."
  }

  if mention.written.is_empty() { "It has no rater." } else { "{who} isn’t in the class." }
}

fn label(student: Student) -> Text { "{student.name} ({student.team_name})" }

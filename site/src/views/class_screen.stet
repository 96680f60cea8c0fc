// Every student's mark, to check, download or hand out.
import browser
import icons { Icon }
import extra/data_table
import ../rules/mark_sheet { Line }
import ../store
import ./backup { Backup }
import ./welcome { ExampleNotice }
import ./whole_marks { DecimalNotice }
import ./words

pub view ClassScreen() {
  live lines = mark_sheet.lines(store.course)
  live teams_with_decimals = List
    .filled_by(store.reviews.size, index => index)
    .filter(index => store.reviews[index].has_decimals())
    .map(index => store.course.teams[index].name)

  fn download() {
    Files.download(File([mark_sheet.as_csv(store.course)], "marks.csv"))
  }

  <header class="screen-header on-screen">
    <h1>"Whole class"</h1>
    <button disabled={@lines.is_empty()} on.click={Window.print()}>
      <Icon name={icons.printer}/>"Print feedback slips"
    </button>
    <button disabled={@lines.is_empty()} on.click={download()}>
      <Icon name={icons.download}/>"Download marks"
    </button>
  </header>
  if store.course.teams.any(team => team.is_example) {
    <div class="on-screen">
      <ExampleNotice>
        "The example teams are counted here, and in what you download or print."
      </ExampleNotice>
    </div>
  }
  <section class="panel on-screen" aria-label="Totals">
    <dl class="stats">
      <div><dt>"Students"</dt><dd>"{@lines.size}"</dd></div>
      <div>
        <dt>"Teams flagged"</dt>
        <dd>
          "{store.reviews.count(review => review.flag_count() > 0)} of {store.course.teams.size}"
        </dd>
      </div>
      <div><dt>"Forms missing"</dt><dd>"{@lines.count(line => not line.has_form)}"</dd></div>
      <div><dt>"Marks at a limit"</dt><dd>"{@lines.count(line => line.is_at_limit)}"</dd></div>
    </dl>
  </section>
  <section class="panel on-screen" aria-label="Marks">
    <DecimalNotice teams={@teams_with_decimals}/>
    <MarkTable lines={@lines}/>
  </section>
  <div class="on-screen"><Backup/></div>
  <div class="slips">
    for line in @lines key (line.team_key, line.member) {
      <article class="slip">
        <h2>{line.student}</h2>
        if not line.student_id.is_empty() { <div class="student-id">"ID: {line.student_id}"</div> }
        <p>{line.explanation}</p>
      </article>
    }
  </div>
}

view MarkTable(lines: List<Line>) {
  live has_ids = store.course.has_ids()
  live columns = [
    data_table.column("student", "Student"),
    data_table.column("student_id", "ID"),
    data_table.column("team", "Team"),
    data_table.column("team_mark", "Team mark", numeric: true),
    data_table.column("contribution", "Contribution", numeric: true),
    data_table.column("change", "Change", numeric: true),
    data_table.column("mark", "Mark", numeric: true),
    data_table.column("notes", "Notes", sortable: false, has_data: false),
  ].filter(column => column.field != "student_id" or @has_ids)
  live table = data_table.table(lines, line => "{line.team_key}-{line.member}", @columns)

  <data_table.Search table={@table} label="Find a student or team"/>
  <data_table.Table table={@table} label="Every student’s mark" empty="There are no teams yet.">
    view cell(line, field) {
      match field {
        "student" => <b>{line.student}</b>
        "student_id" => "{line.student_id}"
        "team" => <button class="link" on.click={open_team(line.team_key)}>{line.team}</button>
        "team_mark" => "{line.team_mark}"
        "contribution" => "{words.contribution(line.contribution)}"
        "change" => <span class={words.direction(line.change)}>{words.change(line.change)}</span>
        "mark" => <b class="final">{words.mark(line.mark)}</b>
        else => <Badges line={line}/>
      }
    }
  </data_table.Table>
  <data_table.Footer table={@table}/>
}

fn open_team(key: Int) {
  store.show_team(key)
  Window.scroll_into_view("top")
}

view Badges(line: Line) {
  index = store.course.teams.find_where(team => team.key == line.team_key) else return
  form = store.course.teams[index].grid.forms.get(line.member) else return

  <span class="badges">
    if store.reviews[index].is_flagged(line.member) {
      <span class="badge warning">"Form flagged"</span>
    }
    if form.is_set_aside { <span class="badge">"Form set aside"</span> }
    if not line.has_form { <span class="badge">"No form"</span> }
    if line.is_at_limit { <span class="badge primary">"At a limit"</span> }
  </span>
}

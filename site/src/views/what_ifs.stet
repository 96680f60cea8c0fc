// Each member's mark with each rater removed in turn, as figures and on a scale.
import fields
import extra/data_table
import ../rules/marks { Mark, Tenths, plain }
import ../rules/review { Review, WhatIf, is_swing }
import ../rules/team { Team }
import ../store
import ./words

data Line { member: Size, name: Text, mark: Mark }

Line is fields.Fields

// The marks that the limits allow.
data Scale { lowest: Tenths, highest: Tenths }

pub view WhatIfs(team: Team, review: Review) {
  live lines = List.filled_by(team.members.size, member => Line {
    member,
    name: team.members[member],
    mark: review.outcomes[member].mark,
  })

  live scale = scale_for(team.mark, store.course.policy)
  live columns = columns_for(team, review, @scale)
  live table = data_table.table(@lines, line => "{line.member}", @columns)

  <section class="panel what-ifs" aria-label="With one rater removed">
    <header>
      <h2>"With one rater removed"</h2>
      <p class="legend">
        <span class="dot"></span>
        " mark"
        <span class="tick"></span>
        " without one rater"
        <span class="team-line"></span>
        " team mark"
      </p>
    </header>
    <data_table.Table
      table={@table}
      label="Marks with one rater removed"
      cards={false}
      class="pin-first"
    >
      view cell(line, field) {
        match field {
          "name" => <b>{line.name}</b>
          "mark" => <b>{words.mark(line.mark)}</b>
          "scale" => <Spread
            team_mark={team.mark}
            review={review}
            member={line.member}
            scale={@scale}
          />
          else => {
            what_if = review.what_ifs.first_where(it => field_for(it) == field) else return
            without = what_if.outcomes.get(line.member) else return
            <MarkWithout mark={line.mark} without={without.mark}/>
          }
        }
      }
    </data_table.Table>
  </section>
}

fn columns_for(team: Team, review: Review, scale: Scale) -> List<data_table.Column> {
  var columns: List<data_table.Column> = [
    data_table.column("name", "Student"),
    data_table.column("mark", "Mark", numeric: true),
    data_table.column(
      "scale",
      "From {plain(scale.lowest)} to {plain(scale.highest)}, your limits",
      sortable: false,
      has_data: false,
    ),
  ]
  for what_if in review.what_ifs {
    label = "Without {team.members[what_if.rater]}"
    columns.push(
      data_table.column(field_for(what_if), label, sortable: false, numeric: true, has_data: false)
    )
  }

  columns
}

fn field_for(what_if: WhatIf) -> Text { "without_{what_if.rater}" }

view MarkWithout(mark: Mark, without: Mark) {
  live move = without - mark

  <span class="without" class.swing={is_swing(@move, store.course.sensitivity.swing)}>
    "{words.mark(without)} " <small class={words.direction(@move)}>{words.change(@move)}</small>
  </span>
}

fn scale_for(team_mark: Mark, policy: marks.Policy) -> Scale {
  Scale {
    lowest: max(team_mark - Tenths.units(policy.max_loss * 10), 0),
    highest: min(team_mark + Tenths.units(policy.max_gain * 10), 100),
  }
}

// Returns how far along the scale a mark is, as a percentage.
fn Scale.place(self, mark: Tenths) -> Int {
  if @highest == @lowest { 50 } else { (mark - @lowest).units * 100 / (@highest - @lowest).units }
}

view Spread(team_mark: Mark, review: Review, member: Size, scale: Scale) {
  outcome = review.outcomes.get(member) else return
  (low, high) = review.spread(member)

  <div class="spread" role="img" aria-label="From {words.mark(low)} to {words.mark(high)}">
    <span class="team-line" style.left="{scale.place(team_mark)}%"></span>
    <span
      class="band"
      style.left="{scale.place(low)}%"
      style.right="{100 - scale.place(high)}%"
    ></span>
    for what_if in review.what_ifs key what_if.rater {
      <span class="tick" style.left="{scale.place(what_if.outcomes[member].mark)}%"></span>
    }
    <span class="dot" style.left="{scale.place(outcome.mark)}%"></span>
  </div>
}

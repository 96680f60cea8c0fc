// How a pasted grid was read, and what would be lost if it replaced a team's ratings.
import ../rules/team { Loss, Team }
import ./words

// `earlier` is the team that would be replaced, or none for a new team.
pub view PastePreview(found: Team, left_out: List<Text>, earlier: Team?) {
  <RatingsRead team={found}/>
  if not left_out.is_empty() {
    <p class="alert" role="status">{left_out_notice(left_out)}</p>
  }

  team = earlier else return

  for index, warning in Loss.all.flat_map(loss => warnings(loss, team, found)) key index {
    <p class="alert warning" role="status">{warning}</p>
  }
}

// A row and a column often have the same heading, which is only given once.
fn left_out_notice(left_out: [Text]) -> Text {
  headings = Set.of(left_out).keys()
  if headings is [only] { return "{only} was left out, since it isn’t a student." }
  "{words.listed(headings)} were left out, since they aren’t students."
}

fn warnings(loss: Loss, team: Team, pasted: Team) -> List<Text> {
  losing = team.losing(loss, pasted)
  if losing.is_empty() { return [] }

  names = losing.map(member => team.members[member])
  match loss {
    :form => [
      "{words.listed(names)} would lose their ratings, since this grid has none from them. To add a late form and keep the rest, cancel and paste its ratings into that student’s row.",
    ]
    :set_aside => names.map(name => {
      "You set {name}’s form aside, but that name isn’t in this grid. If it’s spelled differently here, their form will count again."
    })
    :id => losing.map(member => {
      "{team.members[member]}’s ID, {team.id_of(member)}, would be lost, since that name isn’t in this grid."
    })
  }
}

view RatingsRead(team: Team) {
  <div class="preview">
    <table aria-label="How it was read">
      <thead>
        <tr>
          <td>"Rater ↓ rated →"</td> for index, name in team.members key index {
            <th scope="col">{name}</th>
          }
        </tr>
      </thead>
      <tbody>
        for rater, form in team.grid.forms key rater {
          <tr>
            <th scope="row">{team.members[rater]}</th>
            if not team.grid.has_form(rater) {
              <td colspan={form.ratings.size} class="muted">"No form"</td>
            } else {
              for member, rating in form.ratings key member {
                <td>
                  if rating is none { "–" } else { {words.rating(rating)} }
                </td>
              }
            }
          </tr>
        }
      </tbody>
    </table>
  </div>
}

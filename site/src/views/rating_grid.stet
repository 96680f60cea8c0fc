// The who-rated-whom grid, with a row for each rater and each member's result under their column.
import extra/data_table/cells
import widgets/toasts
import ../rules/footing { Amount, even }
import ../rules/grid { Status }
import ../rules/pairs { points }
import ../rules/paste
import ../rules/review { Review }
import ../rules/team { Block, Team }
import ../store
import ./grid_input
import ./words

pub view RatingGrid(team: Team, review: Review) {
  var shows_shares = false
  live shares = team.grid.shares(store.course.policy.counts_self)

  <section class="panel ratings" style.--members="{team.members.size}" aria-label="Who rated whom">
    <header>
      <h2>"Who rated whom"</h2>
      <div class="segmented" role="group" aria-label="Show ratings">
        <button class="small" aria-pressed={not @shows_shares} on.click={@shows_shares = false}>
          "As given"
        </button>
        <button class="small" aria-pressed={@shows_shares} on.click={@shows_shares = true}>
          "Same footing"
        </button>
      </div>
    </header>
    <div class="scroller">
      <table>
        <thead>
          <tr>
            <td class="corner">"Rater ↓ rated →"</td>
            for member, name in team.members key member { <th scope="col" title={name}>{name}</th> }
            <th scope="col" class="count">"Use form"</th>
          </tr>
        </thead>
        <tbody>
          for rater, row in @shares key rater {
            <tr>
              <RaterName team={team} rater={rater}/>
              for member, share in row key member {
                <Cell
                  team={team}
                  rater={rater}
                  member={member}
                  share={share}
                  is_paired={review.is_paired(rater, member)}
                  shows_share={@shows_shares}
                />
              }
              <UseForm team={team} rater={rater}/>
            </tr>
          }
        </tbody>
        <Results team={team} review={review}/>
      </table>
    </div>
    <p class="legend">
      "Below " <span class="ramp"></span> " above that rater’s own average"
      if @shows_shares { ", which is 100%" }
    </p>
  </section>
}

table status_note(status: Status) -> Str {
  :complete  => ""
  :partial   => "Partly filled"
  :too_few   => "Too few ratings"
  :missing   => "No form"
  :set_aside => "Set aside"
}

view RaterName(team: Team, rater: Size) {
  live status = team.grid.status(rater, store.course.policy.counts_self)

  <th scope="row">
    {team.members[rater]}
    if @status != :complete { <small class="form-status">{status_note(@status)}</small> }
  </th>
}

view UseForm(team: Team, rater: Size) {
  <td class="count">
    if team.grid.status(rater, store.course.policy.counts_self) != :missing {
      <input
        type="checkbox"
        role="switch"
        aria-label="Use {team.members[rater]}’s form"
        checked={not team.grid.forms[rater].is_set_aside}
        on.change={store.set_aside(team, [rater], not checked)}
      />
    }
  </td>
}

view Cell(
  team: Team,
  rater: Size,
  member: Size,
  share: Amount?,
  is_paired: Bool,
  shows_share: Bool,
) {
  live place = cells.Cell { line: rater, column: member }

  fn enter(text: Str) {
    rating = paste.read_cell(text) catch problem {
      return toasts.show(problem.message(), kind: :error)
    }

    store.rate(team, Block { top: rater, left: member, rows: [[rating]] })
  }

  <td
    class="cell"
    class.paired={is_paired}
    class.self={rater == member}
    class.uncounted={share is none}
    class.below={(share else even) < even}
    style.--heat="{heat(share)}%"
  >
    if shows_share {
      <span class="share">{share.map(it => "{points(it)}%") else "–"}</span>
    } else {
      <input
        id={grid_input.id_of(@place)}
        inputmode="decimal"
        autocomplete="off"
        placeholder={if rater == member { "self" } else { "–" }}
        aria-label="{team.members[rater]}’s rating of {team.members[member]}"
        value={words.rating(team.grid.forms[rater].ratings[member])}
        on.change={enter(value)}
        on.keydown={grid_input.press(event, @place, team)}
        on.paste={grid_input.paste_at(event, @place, team)}
      />
    }
  </td>
}

// The color is at its deepest once a share is 60 points from even.
fn heat(share: Amount?) -> Int { min((points(share else even) - 100).abs(), 60) * 100 / 60 }

view Results(team: Team, review: Review) {
  <tfoot>
    <tr class="contributions">
      <th scope="row">"Contribution"</th>
      for member, outcome in review.outcomes key member {
        <td>{words.contribution(outcome.contribution)}</td>
      }
    </tr>
    <tr class="marks">
      <th scope="row">"Mark"</th>
      for member, outcome in review.outcomes key member {
        change = outcome.mark - team.mark
        <td>
          <strong>{words.mark(outcome.mark)}</strong>
          <small class={words.direction(change)}>
            {words.change(change)} if outcome.held_by is not none { " limit" }
          </small>
        </td>
      }
    </tr>
  </tfoot>
}

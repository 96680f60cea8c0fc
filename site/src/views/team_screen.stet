import icons { Icon }
import widgets/toasts
import ../rules/marks { mark_hint, plain, read_mark }
import ../rules/team { Team }
import ../store
import ./feedback_panel { FeedbackPanel }
import ./findings { Findings }
import ./paste_dialog
import ./rating_grid { RatingGrid }
import ./team_dialog { TeamDialog }
import ./welcome { ExampleNotice, ImportOffer }
import ./what_ifs { WhatIfs }
import ./whole_marks { DecimalNotice }

pub view TeamScreen(team: Team) {
  live review = store.course.review_of(team)

  if team.is_example {
    <ExampleNotice>
      <b>"Turn a team’s mark into a fair mark for each member."</b>
      " This team is an example: change any rating and watch."
    </ExampleNotice>
    if store.course.teams.all(it => it.is_example) { <ImportOffer/> }
  }
  <TeamHeader team={team}/>
  if @review.has_decimals() { <DecimalNotice teams={[team.name]}/> }
  <div class="overview">
    <RatingGrid team={team} review={@review}/>
    <Findings team={team} review={@review}/>
  </div>
  <WhatIfs team={team} review={@review}/>
  <FeedbackPanel team={team}/>
}

view TeamHeader(team: Team) {
  var is_editing = false

  fn enter_mark(text: Str) {
    mark = read_mark(text) else return toasts.show(mark_hint, kind: :error)

    store.set_team_mark(team, mark)
  }

  <header class="screen-header">
    <h1>{team.name}</h1>
    <label class="team-mark">
      "Team mark"
      <input inputmode="decimal" value={plain(team.mark)} on.change={enter_mark(value)}/>
    </label>
    <button on.click={paste_dialog.open(team)}>
      <Icon name={icons.clipboard_paste}/>"Paste ratings"
    </button>
    <button on.click={@is_editing = true}><Icon name={icons.pencil}/>"Edit team"</button>
  </header>

  // The dialog saves all the names and IDs that it shows, so it starts over if another tab changes
  // one.
  if @is_editing {
    <TeamDialog
      key={(copy team.name, copy team.members, team.ids())}
      team={team}
      on.close={@is_editing = false}
    />
  }
}

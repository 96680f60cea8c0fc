import icons { Icon }
import widgets/toasts
import ../rules/feedback { plain }
import ../rules/marks { mark_hint, read_mark }
import ../rules/team { Team }
import ../store
import ./findings { Findings }
import ./notes { Notes }
import ./paste_dialog
import ./rating_grid { RatingGrid }
import ./what_ifs { WhatIfs }

pub view TeamScreen(team: Team) {
  live review = store.course.review_of(team)

  <TeamHeader team={team}/>
  <div class="overview">
    <RatingGrid team={team} review={@review}/>
    <Findings team={team} review={@review}/>
  </div>
  <WhatIfs team={team} review={@review}/>
  <Notes team={team}/>
}

view TeamHeader(team: Team) {
  fn enter_mark(text: Str) {
    mark = read_mark(text) else return toasts.show(mark_hint, kind: :error)

    store.set_team_mark(team.id, mark)
  }

  <header class="screen-header">
    <h1>{team.name}</h1>
    <label class="team-mark">
      "Team mark"
      <input inputmode="decimal" value={plain(team.mark)} on.change={enter_mark(value)}/>
    </label>
    <button on.click={paste_dialog.open(team.id)}>
      <Icon name={icons.clipboard_paste}/>"Paste ratings"
    </button>
  </header>
}

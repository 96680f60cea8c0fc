import icons { Icon }
import widgets/toasts
import ./store
import ./views/paste_dialog { PasteDialog }
import ./views/settings { Settings }
import ./views/team_list { TeamList }
import ./views/team_screen { TeamScreen }

view Page() {
  <div class="app" on.paste={if not event.in_text_field { paste_dialog.open(none, text: event.text) }}>
    <header class="top-bar">
      <p class="title"><Icon name={icons.grid_3x3}/>"Peer Rating Grid"</p>
    </header>
    <aside class="sidebar"><TeamList/><Settings/></aside>
    <main>
      if store.team is some(team) { <TeamScreen key={team.id} team={team}/> }
    </main>
    <PasteDialog/>
    <toasts.ToastList/>
  </div>
}

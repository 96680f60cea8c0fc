import widgets/dialog
import widgets/shortcuts
import widgets/toasts
import widgets/tooltips
import ./store
import ./views/class_screen { ClassScreen }
import ./views/paste_dialog { PasteDialog }
import ./views/settings { Settings }
import ./views/team_list { TeamList }
import ./views/team_screen { TeamScreen }
import ./views/top_bar { TopBar }
import ./views/welcome { NoTeams }

type Shortcut = undo | redo

const commands: List<shortcuts.Command<Shortcut>> = [
  shortcuts.Command { id: :undo, label: "Undo", keys: "mod+z" },
  shortcuts.Command { id: :redo, label: "Redo", keys: "mod+shift+z" },
]

view Page() {
  var listener = shortcuts.Listener()

  fn press(key: KeyEvent) {
    shortcut = @listener.press(key, commands) else return
    match shortcut {
      :undo => store.undo_step()
      :redo => store.redo_step()
    }
  }

  <div
    class="app"
    on.keydown={press(event)}
    on.paste={if not event.in_text_field { paste_dialog.open(none, text: event.text) }}
  >
    <TopBar/>
    <aside class="sidebar"><TeamList/><Settings/></aside>
    <main>
      if store.shows_class {
        <ClassScreen/>
      } else if store.team is some(team) {
        <TeamScreen key={team.id} team={team}/>
      } else {
        <NoTeams/>
      }
    </main>
    <PasteDialog/>
    <dialog.ConfirmDialog/>
    <toasts.ToastList/>
    <tooltips.Tooltips/>
  </div>
}

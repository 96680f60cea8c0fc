import browser
import widgets/dialog
import widgets/shortcuts
import widgets/toasts
import widgets/tooltips
import ./rules/team { Team }
import ./store
import ./views/backup { UnreadableNotice }
import ./views/class_screen { ClassScreen }
import ./views/findings
import ./views/import_dialog { ImportDialog }
import ./views/paste_dialog { PasteDialog }
import ./views/rating_grid
import ./views/settings { Settings }
import ./views/team_list { TeamList }
import ./views/team_screen { TeamScreen }
import ./views/top_bar { TopBar }
import ./views/welcome { NoTeams }

// A flag alone never changes a mark, since only the lecturer's own act sets a form aside. She has a
// switch on each row of the grid, and a button on each flag.
claim never uses Team.set_aside except [store.set_aside]
claim never uses store.set_aside except [rating_grid.UseForm, findings.SetAsideButton]

type Shortcut = undo | redo

const commands: List<shortcuts.Command<Shortcut>> = [
  shortcuts.Command { id: :undo, label: "Undo", keys: "mod+z" },
  shortcuts.Command { id: :redo, label: "Redo", keys: "mod+shift+z" },
]

// A number is only entered when its field is left, which a browser doesn't do as it closes a page.
task enter_before_leaving {
  loop {
    await Window.wait_for(["pagehide"])
    if document.active_element?.as<HTMLInputElement>() is some(field) { field.blur() }
  }
}

view Page() {
  var listener = shortcuts.Listener()

  fn press(key: KeyEvent) {
    shortcut = @listener.press(key, commands) else return
    match shortcut {
      :undo => store.undo_step()
      :redo => store.redo_step()
    }
  }

  fn paste_on_page(pasted: TextEvent) {
    if pasted.in_text_field { return }

    // The browser would go on to paste it into the dialog's field, which takes the focus.
    pasted.prevent_default()
    paste_dialog.open(none, text: pasted.text)
  }

  <div class="app" on.keydown={press(event)} on.paste={paste_on_page(event)}>
    <TopBar/>
    <aside class="sidebar"><TeamList/><Settings/></aside>
    <main>
      if store.is_unreadable { <UnreadableNotice/> }
      if store.shows_class {
        <ClassScreen/>
      } else if store.team is some(team) {
        <TeamScreen key={team.key} team={team}/>
      } else {
        <NoTeams/>
      }
    </main>
    <PasteDialog/>
    <ImportDialog/>
    <dialog.ConfirmDialog/>
    <toasts.ToastList/>
    <tooltips.Tooltips/>
  </div>
}

import icons { Icon }
import ../store
import ./import_dialog
import ./paste_dialog

pub view TeamList() {
  <nav aria-label="Teams">
    <button
      class="plain entry"
      aria-current={if store.shows_class { "page" } else { "false" }}
      on.click={store.show_class()}
    >
      <Icon name={icons.table_2}/>"Whole class"
    </button>
    <h2 class="eyebrow">"Teams"</h2>
    <ul>
      for index, team in store.course.teams key team.key {
        flags = store.reviews[index].flag_count()
        <li>
          <button
            class="plain entry"
            aria-label={
              if flags > 0 { "{team.name}, {flags.with_noun("flag", "flags")}" } else { team.name }
            }
            aria-current={
              if not store.shows_class and store.team?.key == team.key { "page" } else { "false" }
            }
            on.click={store.show_team(team.key)}
          >
            <span class="name">{team.name}</span>
            if flags > 0 {
              <span class="badge warning" title={flags.with_noun("flag", "flags")}>
                <Icon name={icons.flag}/>"{flags}"
              </span>
            }
          </button>
        </li>
      }
    </ul>
    <button class="primary" on.click={paste_dialog.open(none)}>
      <Icon name={icons.plus}/>"Add a team"
    </button>
    <button on.click={import_dialog.open()}><Icon name={icons.file_up}/>"Import class"</button>
  </nav>
}

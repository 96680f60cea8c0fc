import ../store

pub view TeamList() {
  <nav aria-label="Teams">
    <h2 class="eyebrow">"Teams"</h2>
    <ul>
      for team in store.course.teams key team.id {
        <li>
          <button
            class="plain entry"
            aria-label={team.name}
            aria-current={if store.team?.id == team.id { "page" } else { "false" }}
            on.click={store.show_team(team.id)}
          >
            <span class="name">{team.name}</span>
          </button>
        </li>
      }
    </ul>
  </nav>
}

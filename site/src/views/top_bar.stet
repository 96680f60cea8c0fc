import icons { Icon }
import ../store

pub view TopBar() {
  <header class="top-bar">
    <p class="title"><Icon name={icons.grid_3x3}/>"Peer Rating Grid"</p>
    <button
      class="ghost icon"
      aria-label="Undo"
      data-tip="Undo"
      disabled={not store.history.can_undo()}
      on.click={store.undo_step()}
    >
      <Icon name={icons.undo_2}/>
    </button>
    <button
      class="ghost icon"
      aria-label="Redo"
      data-tip="Redo"
      disabled={not store.history.can_redo()}
      on.click={store.redo_step()}
    >
      <Icon name={icons.redo_2}/>
    </button>
  </header>
}

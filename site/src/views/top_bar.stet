import icons { Icon }
import ../store
import ./method { MethodDialog }

pub view TopBar() {
  var shows_method = false

  <header id="top" class="top-bar">
    <p class="title"><Icon name={icons.grid_3x3}/>"Peer Rating Grid"</p>
    <button
      class="ghost icon"
      aria-label="Undo"
      data-tip="Undo"
      disabled={not store.history.can_undo()}
      on.click={store.undo_step()}
    >
      <Icon name={icons.undo_2}/>
    </button>
    <button
      class="ghost icon"
      aria-label="Redo"
      data-tip="Redo"
      disabled={not store.history.can_redo()}
      on.click={store.redo_step()}
    >
      <Icon name={icons.redo_2}/>
    </button>
    <button class="ghost" aria-label="How it works" on.click={@shows_method = true}>
      <Icon name={icons.book_open}/><span class="wide-only">"How it works"</span>
    </button>
  </header>
  if @shows_method { <MethodDialog on.close={@shows_method = false}/> }
}

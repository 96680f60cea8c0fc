import icons { Icon }
import ../store
import ./how_it_works { HowItWorks }

pub view TopBar() {
  var is_explaining = false

  <header id="top" class="top-bar">
    <p class="title"><Icon name={icons.grid_3x3}/>"Peer Rating Grid"</p>
    <button
      class="ghost icon"
      aria-label="Undo"
      data-tip="Undo"
      disabled={not store.history.can_undo()}
      on.click={store.undo_step()}
    >
      <Icon name={icons.undo_2}/>
    </button>
    <button
      class="ghost icon"
      aria-label="Redo"
      data-tip="Redo"
      disabled={not store.history.can_redo()}
      on.click={store.redo_step()}
    >
      <Icon name={icons.redo_2}/>
    </button>
    <button class="ghost" aria-label="How it works" on.click={@is_explaining = true}>
      <Icon name={icons.book_open}/><span class="wide-only">"How it works"</span>
    </button>
  </header>
  if @is_explaining { <HowItWorks on.close={@is_explaining = false}/> }
}

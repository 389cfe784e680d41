// The buttons that act on the case as a whole.
import icons { Icon }
import ../desk

pub view Toolbar() {
  <div class="row toolbar">
    <button
      class="ghost icon"
      aria-label="Undo"
      disabled={not desk.history.can_undo()}
      on.click={desk.undo_edit()}
    >
      <Icon name={icons.undo_2}/>
    </button>
    <button
      class="ghost icon"
      aria-label="Redo"
      disabled={not desk.history.can_redo()}
      on.click={desk.redo_edit()}
    >
      <Icon name={icons.redo_2}/>
    </button>
  </div>
}

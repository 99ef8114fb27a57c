// The buttons for Undo and Redo.
import icons { Icon }
import ../shop

pub view UndoButtons() {
  <button
    class="ghost icon"
    aria-label="Undo"
    data-tip="Undo"
    disabled={not shop.history.can_undo()}
    on.click={shop.step(:back)}
  >
    <Icon name={icons.undo_2}/>
  </button>
  <button
    class="ghost icon"
    aria-label="Redo"
    data-tip="Redo"
    disabled={not shop.history.can_redo()}
    on.click={shop.step(:forward)}
  >
    <Icon name={icons.redo_2}/>
  </button>
}

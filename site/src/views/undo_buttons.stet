// Undo and Redo, by button and by key.
import icons { Icon }
import widgets/shortcuts { Command }
import ../rules/history { Direction }
import ../shop

const commands: List<Command<Direction>> = [
  Command { id: :back, label: "Undo", keys: "mod+z" },
  Command { id: :forward, label: "Redo", keys: "mod+shift+z" },
]

var listener = shortcuts.Listener()

pub fn hear(key: KeyEvent) {
  if @listener.press(key, commands) is some(direction) { shop.step(direction) }
}

pub view UndoButtons() {
  <button
    class="ghost icon"
    aria-label="Undo"
    data-tip="Undo"
    disabled={not shop.history.can_undo()}
    on.click={shop.step(:back)}
  >
    <Icon name={icons.undo_2}/>
  </button>
  <button
    class="ghost icon"
    aria-label="Redo"
    data-tip="Redo"
    disabled={not shop.history.can_redo()}
    on.click={shop.step(:forward)}
  >
    <Icon name={icons.redo_2}/>
  </button>
}

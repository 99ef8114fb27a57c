// Undo and Redo, by button and by key.
import icons { Icon }
import widgets/shortcuts { Command }
import ../rules/history { Direction }
import ../shop

const commands: List<Command<Direction>> = [
  Command { id: :back, label: "Undo", keys: "mod+z" },
  Command { id: :forward, label: "Redo", keys: "mod+shift+z" },
]

var listener = shortcuts.Listener()

pub fn hear(key: KeyEvent) {
  if @listener.press(key, commands) is some(direction) { shop.step(direction) }
}

// The listener leaves a text field's keys to the browser, so a field that wants these passes them
// here. Undo then drops the field's unentered text, if it has any, in place of a step.
pub fn hear_in_field(key: KeyEvent, has_unentered: Bool, drop: fn()) {
  direction = @listener.press(KeyEvent { ..key, in_text_field: false }, commands) else return
  if direction == :back and has_unentered { drop() } else { shop.step(direction) }
}

// The browser has one history for all of a page's fields, which its menus and Ctrl+Y can still
// reach. A field that mustn't be given old text calls this from its `on.beforeinput`.
pub fn refuse_browser_history(input: TextEvent) {
  if input.input_type is "historyUndo" | "historyRedo" { input.prevent_default() }
}

pub view UndoButtons() {
  <button
    class="ghost icon"
    aria-label="Undo"
    data-tip="Undo"
    disabled={not shop.history.can_undo()}
    on.click={shop.step(:back)}
  >
    <Icon name={icons.undo_2}/>
  </button>
  <button
    class="ghost icon"
    aria-label="Redo"
    data-tip="Redo"
    disabled={not shop.history.can_redo()}
    on.click={shop.step(:forward)}
  >
    <Icon name={icons.redo_2}/>
  </button>
}

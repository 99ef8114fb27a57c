// The keys for Undo and Redo, on the page and in the fields for a carry or a budget.
import widgets/shortcuts { Command }
import ../rules/history { Direction }
import ../shop

const commands: List<Command<Direction>> = [
  Command { id: :back, label: "Undo", keys: "mod+z" },
  Command { id: :forward, label: "Redo", keys: "mod+shift+z" },
]

var listener = shortcuts.Listener()

pub fn hear(key: KeyEvent) {
  if @listener.press(key, commands) is some(direction) { shop.step(direction) }
}

// A text field in which those keys are the page's, and not the browser's. If it has text that isn't
// entered yet, Undo asks for that to be dropped, in place of taking back a step.
pub view UndoableField(has_unentered: Bool, on.drop_text, ...input) {
  // The listener would leave a text field's keys to the browser.
  fn hear_in_field(key: KeyEvent) {
    direction = @listener.press(KeyEvent { ..key, in_text_field: false }, commands) else return
    if direction == :back and has_unentered { on.drop_text() } else { shop.step(direction) }
  }

  <input on.keydown={hear_in_field(event)} on.beforeinput={refuse_browser_history(event)} .../>
}

// The browser has one history for all of a page's fields, which its menus and Ctrl+Y can still
// reach, and which would put old text here.
fn refuse_browser_history(input: TextEvent) {
  if input.input_type is "historyUndo" | "historyRedo" { input.prevent_default() }
}

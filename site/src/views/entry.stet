// The field for a measured carry or a budget, where what's typed counts only once it's entered.
import page
import widgets/toasts
import ./undo_keys { UndoableField }

data Unfinished { field: Text, typed: Text }

// Leaving a field enters it, so only one field at a time has anything unfinished.
var unfinished: Unfinished? = none

// This is for the `on.mousedown` of a button that leads to another member, where a slip couldn't be
// undone. A tap sends that event too, and it comes before the field loses the focus.
pub fn drop_unfinished() {
  if @unfinished.take() is not none { toasts.show("An unfinished entry was dropped.") }
}

pub view EntryField(entered: Str, on.enter: Text, ...input) {
  var field = page.uuid()
  live typed = if @unfinished?.field == @field { @unfinished?.typed } else { none }

  fn edit_to(text: Str) {
    @unfinished = if text == entered { none } else { Unfinished { field: @field, typed: text } }
  }

  fn drop() {
    if @typed is not none { @unfinished = none }
  }

  fn enter() {
    text = @typed else return
    drop()
    on.enter(text)
  }

  // What's typed goes when the field does, or when the value that it was typed over is changed.
  task drop_when_outdated {
    restart on entered

    on_exit(() => drop())
    await until false
  }

  // `change` isn't enough. The browser sends none for the text that it last saw entered, even if
  // Undo or Redo has since put another value there.
  <UndoableField
    inputmode="numeric"
    value={@typed else entered}
    on.input={edit_to(value)}
    on.change={enter()}
    on.keydown.enter={enter()}
    on.blur={enter()}
    has_unentered={@typed is not none}
    on.drop_text={drop()}
    ...
  />
}

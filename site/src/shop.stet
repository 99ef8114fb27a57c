// The fittings, which are saved in the browser, and all that follows from the one that's open.
import storage
import extra/undo
import ./rules/book { Book }
import ./rules/catalog { Stamp }
import ./rules/coverage { Coverage }
import ./rules/fitting { Change, Fitting }
import ./rules/player { Player }
import ./rules/sample

pub type Direction = back | forward

pub var history = undo.History<Book>.new(max_steps: 200)

// The slider or the text that made the latest change, if it was one of those.
var last_control: Text? = none

// Undo would erase what another tab has saved, so the history starts over when that happens.
live store = storage.slot("fittings", Book(sample.member()), on.outside_change: forget_history())

var picked = Stamp.iron_7

pub live book = @store.value
pub live fitting = @book.current()
pub live bag = @fitting.bag
pub live measured = @fitting.measured
pub live ease = @fitting.ease
pub live player = Player(@measured)
pub live coverage = Coverage(@player, @bag, @ease)
pub live is_unreadable = @store.is_unreadable

// A field that has this key starts over for each member, so that what's half typed for one isn't
// saved for another. The position isn't enough, since a deleted member's goes to the next.
pub live member_key = "{@book.open} of {@book.fittings.size}"

// The club that's on the workbench.
pub live selected = @bag.find(@picked) else @bag.in_order()[0]

pub fn select(stamp: Stamp) { @picked = stamp }

// A run of changes from the same `control`, such as a drag of a slider, is undone as one.
pub fn apply(change: Change, control: Text? = none) {
  before = @book
  @store.change(it => it.apply(change))
  remember(before, control: control)
}

// The next change is a step of its own for Undo, whichever control it's from.
pub fn end_run() { @last_control = none }

pub fn add_fitting(added: Fitting) {
  before = @book
  @store.change(it => it.add(added))
  remember(before)
}

pub fn delete_fitting(deleted: Fitting) {
  before = @book
  @store.change(it => it.delete(deleted))
  remember(before)
}

pub fn open_fitting(position: Size) {
  @store.change(it => it.turn_to(position))
  end_run()
}

fn remember(before: Book, control: Text? = none) {
  if before == @book { return }
  if control is none or control != @last_control { @history.record(before) }
  @last_control = control
}

pub fn step(direction: Direction) {
  var restored = copy @book
  has_moved = match direction {
    :back => @history.undo(edit restored)
    :forward => @history.redo(edit restored)
  }

  if has_moved { @store.set(restored) }
  end_run()
}

fn forget_history() {
  @history.clear()
  end_run()
}

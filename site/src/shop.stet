// The fittings, which are saved in the browser, and all that follows from the one that's open.
import storage
import ./rules/book { Book }
import ./rules/catalog { Stamp }
import ./rules/coverage { Coverage }
import ./rules/fitting { Change, Fitting }
import ./rules/history { Direction, History }
import ./rules/loading
import ./rules/player { Player }
import ./rules/sample
import ./rules/situation { Situation }

pub var history = History()

// The slider or the text that made the latest change, if it was one of those.
var last_control: Text? = none

// Undo is for this tab's own changes, so the history starts over when another tab saves.
live store = storage.slot(
  "fittings",
  Book(sample.member()),
  from_text: loading.read_book,
  on.outside_change: forget_history(),
)

var picked = Stamp.iron_7

pub live book = @store.value
pub live fitting = @book.current()
pub live bag = @fitting.bag
pub live measured = @fitting.measured
pub live ease = @fitting.ease
pub live player = Player(@measured)
pub live coverage = Coverage(@player, @bag, @ease)
pub live pricing = @fitting.pricing
pub live locked = @fitting.locked
pub live own_coverage = @pricing.map(it => Coverage(@player, it.own, @ease))
pub live is_unreadable = @store.is_unreadable

// This isn't `@fitting.situation()`, which would work out the player again after every change.
pub live situation = Situation { player: @player, bag: @bag, pricing: @pricing, locked: @locked }

// A field that has this key starts over for each member, so that what's half typed for one isn't
// saved for another. The position isn't enough, since a deleted member's goes to the next.
pub live member_key = "{@book.open} of {@book.fittings.size}"

// The club that's on the workbench.
pub live selected = @bag.find(@picked) else @bag.in_order()[0]

pub fn select(stamp: Stamp) { @picked = stamp }

// A run of changes from the same `control`, such as a drag of a slider, is undone as one.
pub fn apply(change: Change, control: Text? = none) {
  revision = @store.change(it => it.apply(change))
  if revision.before == revision.after { return }
  if control is not none and control == @last_control {
    @history.extend(revision)
  } else {
    @history.record(:revision(revision))
  }

  @last_control = control
}

// The next change is a step of its own for Undo, whichever control it's from.
pub fn end_run() { @last_control = none }

pub fn add_fitting(added: Fitting) {
  @store.change(it => it.add(added))
  forget_history()
}

pub fn delete_fitting(deleted: Fitting) {
  position = @store.change(it => it.delete(deleted)) else return
  @history.record(:deletion(deleted, position))
  end_run()
}

pub fn open_fitting(position: Size) {
  if position != @book.open { forget_history() }
  @store.change(it => it.turn_to(position))
  end_run()
}

pub fn step(direction: Direction) {
  end_run()
  taken = @history.move(direction) else return
  (earlier, on_workbench) = (@bag, @selected.stamp())
  @store.change(it => it.take_back(taken))
  if taken is :revision(_) and @bag.replacement(on_workbench, earlier) is some(club) {
    select(club.stamp())
  }
}

fn forget_history() {
  @history = History()
  end_run()
}

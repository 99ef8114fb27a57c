// The fittings, which are saved in the browser, and all that follows from the one that's open.
import storage
import ./rules/book { Book }
import ./rules/catalog { Stamp }
import ./rules/coverage { Coverage }
import ./rules/fitting { Change }
import ./rules/player { Player }
import ./rules/sample

live store = storage.slot("fittings", Book(sample.member()))

var picked = Stamp.iron_7

pub live fitting = @store.value.current()
pub live bag = @fitting.bag
pub live measured = @fitting.measured
pub live ease = @fitting.ease
pub live player = Player(@measured)
pub live coverage = Coverage(@player, @bag, @ease)
pub live is_unreadable = @store.is_unreadable

// The club that's on the workbench.
pub live selected = @bag.find(@picked) else @bag.in_order()[0]

pub fn select(stamp: Stamp) { @picked = stamp }

pub fn apply(change: Change) { @store.change(book => book.apply(change)) }

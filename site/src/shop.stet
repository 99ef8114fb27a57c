// The fittings, which are saved in the browser, and all that follows from the one that's open.
import storage
import ./rules/book { Book }
import ./rules/coverage { Coverage }
import ./rules/fitting { Change }
import ./rules/player { Player }
import ./rules/sample

live store = storage.slot("fittings", Book(sample.member()))

pub live fitting = @store.value.current()
pub live bag = @fitting.bag
pub live measured = @fitting.measured
pub live ease = @fitting.ease
pub live player = Player(@measured)
pub live coverage = Coverage(@player, @bag, @ease)
pub live is_unreadable = @store.is_unreadable

pub fn apply(change: Change) { @store.change(book => book.apply(change)) }

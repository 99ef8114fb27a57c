// The shop's fittings, of which one is always open.
import json { Json }
import ./fitting { Change, Fitting }

pub type Book { pub readonly fittings: List<Fitting>, pub readonly open: Size = 0 }
  claim @open < @fittings.size

pub Book is Json

pub fn Book.new(first: Fitting) -> Book { Book { fittings: [first] } }

pub fn Book.current(self) -> Fitting { @fittings[@open] }

pub fn Book.apply(edit self, change: Change) {
  // No other member's fitting is touched.
  claim @fittings.size == old @fittings.size
  claim every i in 0..@fittings.size { i == @open or identical(@fittings[i], (old @fittings)[i]) }

  @fittings[@open].apply(change)
}

pub fn Book.add(edit self, fitting: Fitting) {
  claim @fittings == old @fittings + [fitting] and @open == old @fittings.size

  @fittings.push(fitting)
  @open = @fittings.size - 1
}

pub fn Book.turn_to(edit self, position: Size) {
  if position < @fittings.size { @open = position }
}

// The last fitting that's left can't be deleted.
pub fn Book.delete(edit self, fitting: Fitting) {
  if @fittings.size == 1 { return }
  _ = @fittings.remove(@fittings.find(fitting) else return)
  @open = min(@open, @fittings.size - 1)
}

// The shop's fittings, of which one is always open.
import json { Json }
import ./fitting { Change, Fitting }

pub type Book { pub readonly fittings: List<Fitting>, pub readonly open: Size = 0 }
  claim @open < @fittings.size

pub Book is Json

pub fn Book.new(first: Fitting) -> Book { Book { fittings: [first] } }

pub fn Book.current(self) -> Fitting { @fittings[@open] }

pub fn Book.apply(edit self, change: Change) {
  // No other member's fitting is touched.
  claim @fittings.size == old @fittings.size
  claim every i in 0..@fittings.size { i == @open or identical(@fittings[i], (old @fittings)[i]) }

  @fittings[@open].apply(change)
}

// The shop's fittings, of which one is always open.
import json { Json }
import ./fitting { Change, Fitting }

pub type Book { pub readonly fittings: List<Fitting>, pub readonly open: Size = 0 }
  claim @open < @fittings.size

pub Book is Json

pub fn Book.new(first: Fitting) -> Book { Book { fittings: [first] } }

pub fn Book.current(self) -> Fitting {
  claim identical(result, @fittings[@open])

  @fittings[@open]
}

// A claim can't call a method that edits, so this changes a copy.
fn changed(fitting: Fitting, change: Change) -> Fitting {
  var after = copy fitting
  after.apply(change)
  after
}

pub fn Book.apply(edit self, change: Change) {
  claim @open == old @open and @fittings[@open] == changed((old @fittings)[@open], change)

  // No other member's fitting is touched.
  claim @fittings.size == old @fittings.size
  claim every i in 0..@fittings.size { i == @open or identical(@fittings[i], (old @fittings)[i]) }

  @fittings[@open].apply(change)
}

pub fn Book.add(edit self, fitting: Fitting) {
  claim @fittings == old @fittings + [fitting] and @open == old @fittings.size

  @fittings.push(fitting)
  @open = @fittings.size - 1
}

pub fn Book.turn_to(edit self, position: Size) {
  claim identical(@fittings, old @fittings)
  claim @open == if position < @fittings.size { position } else { old @open }

  if position < @fittings.size { @open = position }
}

// The last fitting that's left can't be deleted, and nor can one that has since been changed.
pub fn Book.delete(edit self, fitting: Fitting) {
  spec before = old @fittings
  claim if before.size > 1 and before.has(fitting) {
    any at in 0..before.size {
      before[at] == fitting and @fittings == before[..at] + before[at + 1..]
    }
  } else {
    identical(self, old self)
  }

  // Another tab may have opened someone else meanwhile, and that member stays open.
  claim before[old @open] == fitting or @fittings[@open] == before[old @open]

  // Of two that are just alike, it's the open one that goes.
  claim if before.size > 1 and before[old @open] == fitting {
    @fittings == before[..old @open] + before[old @open + 1..]
  }

  if @fittings.size == 1 { return }
  at = if @current() == fitting { @open } else { @fittings.find(fitting) else return }
  _ = @fittings.remove(at)
  if at < @open or @open == @fittings.size { @open -= 1 }
}

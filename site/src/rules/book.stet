// The shop's fittings, of which one is always open.
import json { Json }
import ./fitting { Change, Fitting }

pub type Book {
  pub readonly fittings: List<Fitting>,
  pub readonly open: Size = 0,
  // The saved text of each fitting that couldn't be read, for repair by hand.
  pub readonly unread: List<Text> = [],
}
  claim @open < @fittings.size
  // Only deleting shortens the list, and the page asks before it does that (app.stet).
  claim every method except [delete] { @fittings.size >= old @fittings.size }
  claim every method { @unread == old @unread }

pub Book is Json

// One member's fitting, on either side of a change.
pub data Revision { before: Fitting, after: Fitting }

// What Undo can take back. Starting a fitting isn't a step, since that would take a member away.
pub type Step = revision(Revision) | deletion(fitting: Fitting, position: Size)

pub fn Book.new(first: Fitting) -> Book { Book { fittings: [first] } }

pub fn read_fitting(entry: Str) -> Fitting? { json.try_decode<Fitting>(entry) }

// Makes a book from each fitting's saved text. `open` is a position among all of those entries.
pub fn Book.of(entries: [Text], open: Int?) -> Book? {
  // A fitting that can be read is never hidden, whatever the others are like.
  claim every entry in entries {
    if read_fitting(entry) is some(fitting) { result is some(book) and book.fittings.has(fitting) }
  }

  claim if result is some(book) {
    book.fittings == entries.filter_map(entry => read_fitting(entry))
      and book.unread == entries.filter(entry => read_fitting(entry) is none)
  }

  // The member who was open stays open if theirs can be read, and otherwise the first one opens.
  claim if result is some(book) {
    if open is some(at) and 0 <= at < entries.size and read_fitting(entries[at]) is some(fitting) {
      book.fittings[book.open] == fitting
    } else {
      book.open == 0
    }
  }

  var fittings = List<Fitting>(), unread = List<Text>(), position: Size = 0
  for at, entry in entries {
    if read_fitting(entry) is some(fitting) {
      if open == at { position = fittings.size }
      fittings.push(fitting)
    } else {
      unread.push(entry)
    }
  }

  if fittings.is_empty() { return none }
  Book { fittings, open: position, unread }
}

pub fn Book.current(self) -> Fitting {
  claim identical(result, @fittings[@open])

  @fittings[@open]
}

// A claim can't call a method that edits, so this changes a copy.
fn changed(fitting: Fitting, change: Change) -> Fitting {
  var after = copy fitting
  after.apply(change)
  after
}

pub fn Book.apply(edit self, change: Change) -> Revision {
  claim @open == old @open and @fittings[@open] == changed((old @fittings)[@open], change)
  claim result.before == (old @fittings)[@open] and result.after == @fittings[@open]

  // No other member's fitting is touched.
  claim @fittings.size == old @fittings.size
  claim every i in 0..@fittings.size { i == @open or identical(@fittings[i], (old @fittings)[i]) }

  before = @current()
  @fittings[@open].apply(change)
  Revision { before, after: @current() }
}

pub fn Book.add(edit self, fitting: Fitting) {
  claim @fittings == old @fittings + [fitting] and @open == old @fittings.size

  @fittings.push(fitting)
  @open = @fittings.size - 1
}

pub fn Book.turn_to(edit self, position: Size) {
  claim identical(@fittings, old @fittings)
  claim @open == if position < @fittings.size { position } else { old @open }

  if position < @fittings.size { @open = position }
}

// The last fitting that's left can't be deleted, and nor can one that has since been changed.
// Returns the position that the fitting had, if it was deleted.
pub fn Book.delete(edit self, fitting: Fitting) -> Size? {
  spec before = old @fittings
  claim if before.size > 1 and before.has(fitting) {
    result is some(at)
      and at < before.size
      and before[at] == fitting
      and @fittings == before[..at] + before[at + 1..]
  } else {
    result is none and identical(self, old self)
  }

  // Another tab may have opened someone else meanwhile, and that member stays open.
  claim before[old @open] == fitting or @fittings[@open] == before[old @open]

  // Of two that are just alike, it's the open one that goes.
  claim if before.size > 1 and before[old @open] == fitting {
    @fittings == before[..old @open] + before[old @open + 1..]
  }

  if @fittings.size == 1 { return none }
  at = if @current() == fitting { @open } else { try @fittings.find(fitting) }
  _ = @fittings.remove(at)
  if at < @open or @open == @fittings.size { @open -= 1 }
  at
}

// Another tab may have saved since the step was made, so this takes nothing about the book on
// trust.
pub fn Book.take_back(edit self, step: Step) {
  spec before = old @fittings

  // Whatever the step, nobody leaves the list, and nobody changes but the member who was open.
  claim @fittings.size >= before.size
  claim every i in 0..before.size { i == old @open or @fittings.has(before[i]) }

  // A revision is taken back only from the very fitting that it made.
  claim if step is :revision(revision) {
    if before[old @open] == revision.after {
      @open == old @open and @fittings == before[..@open] + [revision.before] + before[@open + 1..]
    } else {
      identical(self, old self)
    }
  }

  // A deleted member comes back to their old place, or to the end of a list that's now too short.
  claim if step is :deletion(fitting, position) {
    @open == min(position, before.size)
      and @fittings == before[..@open] + [fitting] + before[@open..]
  }

  match step {
    :revision(revision) => if @current() == revision.after { @fittings[@open] = revision.before }
    :deletion(fitting, position) => {
      at = min(position, @fittings.size)
      @fittings.insert(at, fitting)
      @open = at
    }
  }
}

import ./book { Book }
import ./sample

test "Undo goes back 200 steps, and Redo returns from there" {
  var book = Book(sample.member()), history = History()
  for number in 1..=205 {
    history.record(:revision(book.apply(:set_notes("{number}"))))
  }

  while history.move(:back) is some(step) { book.take_back(step) }
  expect book.current().notes == "5"
  while history.move(:forward) is some(step) { book.take_back(step) }
  expect book.current().notes == "205"
}

test "a run of changes doesn't go on from another member's step" {
  var book = Book(sample.member()), history = History()
  history.record(:revision(book.apply(:rename("Ada"))))
  book.add(sample.member())
  history.extend(book.apply(:rename("Bo")))
  while history.move(:back) is some(step) { book.take_back(step) }
  expect book.fittings.map(fitting => fitting.member) == ["Ada", "Sample member"]
}

import ./sample

fn fitting_for(member: Str) -> Fitting { Fitting(member, sample.measured()) }

// Returns the members who are left, with the open one in brackets.
fn after_deleting(members: Str, open: Size, deleted: Str) -> Text {
  fittings = members.words().list().map(fitting_for)
  var book = Book(fittings[0])
  for fitting in fittings[1..] { book.add(fitting) }
  book.turn_to(open)
  _ = book.delete(fitting_for(deleted))
  List
    .filled_by(book.fittings.size, i => {
      if i == book.open { "[{book.fittings[i].member}]" } else { book.fittings[i].member }
    })
    .join(" ")
}

test after_deleting {
  "Ada Bo Cy", 1, "Bo"   => "Ada [Cy]"
  "Ada Bo Cy", 2, "Cy"   => "Ada [Bo]"
  "Ada Bo Cy", 1, "Cy"   => "Ada [Bo]"
  "Ada Bo Cy", 1, "Ada"  => "[Bo] Cy"
  "Ada Bo Ada", 2, "Ada" => "Ada [Bo]"
  "Ada Bo", 0, "Cy"      => "[Ada] Bo"
  "Ada", 0, "Ada"        => "[Ada]"
}

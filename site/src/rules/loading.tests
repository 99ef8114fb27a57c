import ./fitting { Fitting }
import ./sample

// Each has notes that look like the saved text around them.
fn fitting_for(member: Str) -> Fitting {
  var fitting = Fitting(member, sample.measured())
  fitting.apply(:set_limit(2))
  fitting.apply(:set_notes(`"},{"member":"Eve"}],"open":0}`))
  fitting
}

fn entry_for(member: Str) -> Text { json.encode(fitting_for(member)) }

// In the text, A, B and C stand for fittings. Returns those that open, with the open one in
// brackets, and then the unread ones.
fn opened(text: Str) -> Text {
  var saved: Text = text
  for member in ["A", "B", "C"] { saved = saved.replace(member, entry_for(member)) }
  book = read_book(saved) else return "none"
  shown = book.current().member
  names = book.fittings.map(it => it.member).join(" ").replace(shown, "[{shown}]")
  ([names] + book.unread).join(" / ")
}

test opened {
  `{"fittings":[A,B,C],"open":1}`         => "A [B] C"
  `{"fittings":[A,B,C],"open":3}`         => "[A] B C"
  `{"fittings":[A,B,C],"open":-1}`        => "[A] B C"
  `{"fittings":[A,B,C],"open":"x"}`       => "[A] B C"
  `{"fittings":[A,B,C],"open":2`          => "A B [C]"
  `{"fittings":[A,B,C],"op`               => "[A] B C"
  `{"fitings":[A;B,C],"open":2}`          => "A B [C]"
  `{"fittings":[A,{B,C],"open":2}`        => "A B [C]"
  `{"fittings":[null,7,B,C],"open":3}`    => "B [C] / null / 7"
  `{"fittings":[A,{},C],"open":1}`        => `[A] C / {}`
  `{ "open": 2, "fittings": [A, {}, C] }` => `A [C] / {}`
  `{"fittings":[A,B,{"mem`                => `[A] B / {"mem`
  `{"fittings":[A,7,C],"open":2,"unread":["old"]}` => "A [C] / 7 / old"
  `{"fittings":[A,??,C],"open":2,"unread":["old"]}` => "A [C] / ?? / old"
  `{"fittings":[A,C],"open":1,"unread":["{old` => `A [C] / 1,"unread":["{old`
  `{"fittings":[null],"open":0}`          => "none"
  ""                                      => "none"
}

test "a fitting that's repaired where it's kept comes back at the end of the list" {
  entries = ["Ada", "Bo", "Cy"].map(entry_for)
  book = Book.of([entries[0].replace("150", "999"), entries[1], entries[2]], 1) else panic("unread")
  repaired = read_book(json.encode(book).replace("999", "150")) else panic("unread")
  expect repaired.fittings == ["Bo", "Cy", "Ada"].map(fitting_for)
  expect repaired.current().member == "Bo" and repaired.unread.is_empty()
}

test "no slip at any one place in the text costs a fitting that it didn't touch" {
  set_time_limit(120s)
  slip = each(none, "", `"`, `{`, `}`, "]", ",", `\`)
  fittings = ["Ada", "Bo", "Cy"].map(fitting_for)
  text = json.encode(Book.of(fittings.map(it => json.encode(it)), 2) else panic("unread"))
  spans = fittings.map(it => {
    start = text.cut_text(json.encode(it)).0.size
    (start, start + json.encode(it).size)
  })

  for at in 0..text.size {
    // The slip takes the place of one character, and none cuts the text off there.
    book = read_book(text[..at] + if slip is some(typed) { typed + text[at + 1..] } else { "" })
    for i, (start, end) in spans {
      if at >= end or (at < start and slip is not none) {
        expect book is some(found) and found.fittings.has(fittings[i])
      }
    }

    // Without its backslash, the quote in the notes ends a whole fitting, and the rest of the notes
    // can't be told from a damaged one that follows it.
    ends_notes = text[at..].starts_with(`\"},`) and slip != `"` and slip != `\`
    if slip is not none and spans[0].0 <= at < spans[2].1 and book is some(found) {
      expect found.fittings.size + found.unread.size == if ends_notes { 4 } else { 3 }
      expect ends_notes or at >= spans[2].0 or found.current() == fittings[2]
    }
  }
}

test "a fitting with own clubs is found whole in a text that's cut off after it" {
  var fitting = fitting_for("Ada")
  fitting.apply(:mark_as_own)
  book = read_book(`{"fittings":[` + json.encode(fitting) + `,{"mem`) else panic("unread")
  expect book.fittings == [fitting] and book.unread == [`{"mem`]
}

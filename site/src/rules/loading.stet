// Reads the saved book, and as much as can be read of one that's damaged.
import json { Json, RawJson }
import ./book { Book, read_fitting }

// A saved book whose fittings haven't been looked at yet.
data Outline is Json { fittings: List<RawJson>, open: Int = 0, unread: List<Text> = [] }

// Returns none if no fitting can be read. One that has been repaired by hand rejoins the list.
pub fn read_book(text: Str) -> Book? {
  if json.try_decode<Book>(text) is some(book)
      and book.unread.all(entry => read_fitting(entry) is none) {
    return book
  }

  outline = json.try_decode<Outline>(text) else return salvage(text)
  Book.of(outline.fittings.map(entry => entry.json()) + outline.unread, outline.open)
}

// These are as the page writes them. JSON escapes a quote, so no name or note can look like the
// start of a fitting or the end of the list.
const list_start = `{"fittings":[`
const list_end = `],"open":`
const fitting_start = `{"member":`
const fitting_end = `"}`

// One lost quote or brace upsets all the JSON after it, so this starts afresh at each fitting.
fn salvage(text: Str) -> Book? {
  (list, after_list) = text.cut_last_text(list_end)
  var entries = List<Text>()
  for i, part in list.split_text(fitting_start) {
    if i > 0 {
      add_fitting(edit entries, fitting_start + part)
    } else if part.strip_prefix(list_start) is some(first) {
      add_remains(edit entries, ",{first}")
    } else {
      add_remains(edit entries, part.trim_prefix("\{"))
    }
  }

  ending = after_list else return Book.of(entries, none)
  if json.try_decode<Outline>(list_start + list_end + ending) is some(outline) {
    return Book.of(entries + outline.unread, outline.open)
  }

  add_remains(edit entries, ending)
  Book.of(entries, ending.cut(',').0.to_int())
}

// The part begins with a fitting, and may go on into one whose start was lost.
fn add_fitting(edit entries: List<Text>, part: Str) {
  var end = 0
  while part[end..].cut_text(fitting_end) is (passed, some(_)) {
    end += passed.size + fitting_end.size
    if read_fitting(part[..end]) is not none {
      entries.push(part[..end])
      return add_remains(edit entries, part[end..])
    }
  }

  entries.push(part.trim_suffix(","))
}

// Text that's left over was a fitting if it's an item of the list, or has an object in it.
// Anything else is the book's own punctuation, or a stray character.
fn add_remains(edit entries: List<Text>, remains: Str) {
  entry = remains.trim_prefix(",").trim_suffix(",")
  if entry.trim().size > 1 and (remains.starts_with(",") or remains.has('{')) {
    entries.push(entry)
  }
}

import random
import test_tabs { BrowserTab, css, open_tab }
import ./helpers {
  choose, club_count, delete_shown, driver_field, iron_field, measured_carries, members, miss_save,
  open_apart, saved_book, saved_text, start, start_ada, start_bo,
}
import ./rules/book { Book }

with test_tabs

test "a slider's moves are undone as one, apart from another slider's" {
  tab = open_tab("/")
  for setting in 1..=3 { tab.type("Length slider", "{setting}") }
  tab.type("Loft slider", "1")
  tab.click("Undo")
  expect tab.value("Loft slider") == "0" and tab.value("Length slider") == "3"
  tab.press("ctrl+z")
  expect tab.value("Length slider") == "0" and tab.is_disabled("Undo")
  tab.click("Redo")
  tab.type("Length slider", "5")
  tab.click("Undo")
  expect tab.value("Length slider") == "3"
}

test "Undo brings back the clubs that a lower count took out" {
  tab = open_tab("/")
  tab.type("Club count", "Up to 5")
  tab.click("Undo")
  tab.reload()
  expect tab.texts(css(".rack strong")) == ["14 of 14 clubs"]
}

test "Undo brings back notes that were typed over on a later visit to the sheet" {
  tab = open_tab("/")
  for notes in ["Midsize grips", "x"] {
    tab.click("Build sheet")
    tab.type("Notes for the workshop", notes)
    tab.click("Close")
  }

  tab.click("Undo")
  tab.click("Build sheet")
  expect tab.value("Notes for the workshop") == "Midsize grips"
}

// Makes a change with one control, and then goes on to something that changes nothing.
fn visit(tab: BrowserTab, control: Str, entry: Str) {
  is_on_sheet = not control.ends_with("slider")
  if is_on_sheet { tab.click("Build sheet") }
  tab.focus(control)
  tab.type(control, entry)
  tab.click(if is_on_sheet { "Close" } else { "7-iron" })
}

test "each visit to a control is one step for Undo and Redo" {
  tab = open_tab("/")
  (control, entries) = each(
    ("Loft slider", ["1", "-2", "2"]),
    ("Length slider", ["3", "-1", "0"]),
    ("Weight slider", ["4", "12", "1"]),
    ("Notes for the workshop", ["Midsize grips", "", "Left-handed"]),
    ("Member's name", ["Grace", "Grace Hopper", "Ada"]),
  )

  saved = entries.map(entry => {
    visit(tab, control, entry)
    saved_text(tab)
  })

  for (button, at) in [("Undo", 1), ("Undo", 0), ("Redo", 1), ("Redo", 2)] {
    tab.click(button)
    expect saved_text(tab) == saved[at]
  }
}

test "one Undo too many doesn't take a new member away" {
  tab = open_tab("/")
  start_ada(tab)
  tab.type("Loft slider", "1")
  tab.click("Undo")
  expect tab.value("Loft slider") == "0" and tab.is_disabled("Undo")
  tab.press("ctrl+z")
  tab.reload()
  expect members(tab) == "Sample member, [Ada]"
}

test "going back to a member leaves nothing to undo or redo" {
  tab = open_tab("/")
  start_ada(tab)
  start_bo(tab)
  choose(tab, "Ada")
  expect tab.is_disabled("Undo") and tab.is_disabled("Redo")
  tab.press("ctrl+z")
  expect members(tab) == "Sample member, [Ada], Bo"
}

test "Undo outlasts choosing the open member and an unused form, but not opening another" {
  tab = open_tab("/")
  start_ada(tab)
  tab.click("Take out")
  choose(tab, "Ada")
  tab.click("New fitting")
  tab.click("Cancel")
  tab.click("Undo")
  expect club_count(tab) == 14
  tab.click("Redo")
  expect club_count(tab) == 13
  choose(tab, "Sample member")
  expect tab.is_disabled("Undo") and tab.is_disabled("Redo") and club_count(tab) == 14
  choose(tab, "Ada")
  expect club_count(tab) == 13
}

test "Undo brings a deleted member back to their place, and Redo can't delete them again" {
  tab = open_tab("/")
  start_ada(tab)
  start_bo(tab)
  choose(tab, "Ada")
  delete_shown(tab)
  tab.click("Undo")
  expect members(tab) == "Sample member, [Ada], Bo"
  expect tab.value(iron_field) == "130"
  expect tab.is_disabled("Redo")
}

test "Undo goes on back through deletions, to the changes that came before them" {
  tab = open_tab("/")
  start_ada(tab)
  start_bo(tab)
  for button in ["Take out", "Take out", "Undo"] { tab.click(button) }
  for _ in 0..2 { delete_shown(tab) }
  tab.click("Take out")
  for _ in 0..3 { tab.click("Undo") }
  expect members(tab) == "Sample member, Ada, [Bo]"
  expect club_count(tab) == 13 and tab.is_disabled("Redo")
  tab.click("Undo")
  expect club_count(tab) == 14 and tab.is_disabled("Undo")
  tab.click("Redo")
  expect club_count(tab) == 13 and tab.is_disabled("Redo")
}

test "two tabs keep each other's work, and neither can undo the other's" {
  (first, second) = (open_tab("/"), open_tab("/"))
  first.type(driver_field, "240")
  second.click("Take out")
  first.press("enter")
  expect second.is_disabled("Undo")
  expect measured_carries(second) == "PW 118, Dr 240"
  first.click("Undo")
  expect measured_carries(second) == "PW 118, Dr 225"
}

test "Undo in a tab that missed another's save doesn't erase the member who was started there" {
  other = open_apart()
  start_ada(other)
  tab = open_tab("/")
  tab.click("Take out")
  miss_save(tab, other)
  tab.click("Undo")
  tab.reload()
  expect members(tab) == "Sample member, [Ada]"
  expect tab.value(iron_field) == "130"
}

// A plain model of README.md's rules for Undo, which knows a fitting by its name and its size.
data Listing { members: List<(Text, Int)>, open: Int }
data Model { now: Listing, earlier: List<Listing> = [], later: List<Listing> = [] }

fn Model.remember(edit self) {
  @earlier.push(@now)
  @later.clear()
}

type Move = start | open | take_out | delete | undo | redo

// Makes one move both on the page and in the model.
fn make_move(tab: BrowserTab, edit model: Model, move: Move, number: Int) {
  var now = copy model.now
  match move {
    :start => {
      start(tab, "Member {number}", [200, 130, 100])
      now.members.push(("Member {number}", 14))
      model = Model { now: Listing { ..now, open: now.members.size - 1 } }
    }
    :open => {
      open = number % now.members.size
      choose(tab, now.members[open].0)
      if open != now.open { model = Model { now: Listing { ..now, open } } }
    }
    :take_out => if now.members[now.open].1 > 1 {
      tab.click("Take out")
      model.remember()
      model.now.members[now.open].1 -= 1
    }
    :delete => if now.members.size > 1 {
      delete_shown(tab)
      model.remember()
      _ = now.members.remove(now.open)
      model.now = Listing { ..now, open: min(now.open, now.members.size - 1) }
    }
    :undo => {
      tab.press("ctrl+z")
      model.now = model.earlier.pop() else return
      if model.now.members.size > now.members.size {
        model.later.clear()
      } else {
        model.later.push(now)
      }
    }
    :redo => {
      tab.press("ctrl+shift+z")
      model.now = model.later.pop() else return
      model.earlier.push(now)
    }
  }
}

fn listing_of(book: Book) -> Listing {
  Listing { members: book.fittings.map(it => (it.member, it.bag.clubs.size)), open: book.open }
}

// Starting and opening are rare, since they end what there is to undo.
const moves: List<Move> = [
  :start, :open, :take_out, :take_out, :take_out, :delete, :delete, :undo, :undo, :undo, :undo,
  :redo, :redo,
]

test "in any session, only a confirmed deletion takes a member away, and Undo keeps to the model" {
  set_time_limit(120s)
  var rng = random.new(each(0..6))
  var model = Model { now: Listing { members: [("Sample member", 14)], open: 0 } }
  tab = open_tab("/")
  for number in 0..45 {
    move = if number < 3 { Move.start } else { moves[rng.below(moves.size)] }
    before = copy model.now
    make_move(tab, edit model, move, number)
    saved = listing_of(saved_book(tab))
    if move is :undo | :redo {
      expect saved.members.size >= before.members.size
      for i, member in before.members { expect i == before.open or saved.members.has(member) }
    }

    expect saved == model.now
    expect tab.is_disabled("Undo") == model.earlier.is_empty()
    expect tab.is_disabled("Redo") == model.later.is_empty()
  }
}

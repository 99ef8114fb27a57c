import test_tabs { BrowserTab, css, open_tab }
import ./helpers { choose, club_count, delete_shown, members, start_ada, start_bo }

with test_tabs

test "a slider's moves are undone as one, apart from another slider's" {
  tab = open_tab("/")
  for setting in 1..=3 { tab.type("Length slider", "{setting}") }
  tab.type("Loft slider", "1")
  tab.click("Undo")
  expect tab.value("Loft slider") == "0" and tab.value("Length slider") == "3"
  tab.press("ctrl+z")
  expect tab.value("Length slider") == "0" and tab.is_disabled("Undo")
  tab.click("Redo")
  tab.type("Length slider", "5")
  tab.click("Undo")
  expect tab.value("Length slider") == "3"
}

test "Undo brings back the clubs that a lower count took out" {
  tab = open_tab("/")
  tab.type("Club count", "Up to 5")
  tab.click("Undo")
  tab.reload()
  expect tab.texts(css(".rack strong")) == ["14 of 14 clubs"]
}

test "two tabs keep each other's work, and neither can undo the other's" {
  (first, second) = (open_tab("/"), open_tab("/"))
  first.type("Measured carry of Driver 10.5°", "240")
  second.click("Take out")
  first.press("enter")
  expect second.is_disabled("Undo")
  expect second.texts(css(".label.measured .yards")) == ["118", "240"]
  first.click("Undo")
  expect second.texts(css(".label.measured .yards")) == ["118", "225"]
}

test "Undo brings back notes that were typed over on a later visit to the sheet" {
  tab = open_tab("/")
  for notes in ["Midsize grips", "x"] {
    tab.click("Build sheet")
    tab.type("Notes for the workshop", notes)
    tab.click("Close")
  }

  tab.click("Undo")
  tab.click("Build sheet")
  expect tab.value("Notes for the workshop") == "Midsize grips"
}

// Makes a change with one control, and then goes on to something that changes nothing.
fn visit(tab: BrowserTab, control: Str, entry: Str) {
  is_on_sheet = not control.ends_with("slider")
  if is_on_sheet { tab.click("Build sheet") }
  tab.focus(control)
  tab.type(control, entry)
  tab.click(if is_on_sheet { "Close" } else { "7-iron" })
}

test "each visit to a control is one step for Undo and Redo" {
  tab = open_tab("/")
  (control, entries) = each(
    ("Loft slider", ["1", "-2", "2"]),
    ("Length slider", ["3", "-1", "0"]),
    ("Weight slider", ["4", "12", "1"]),
    ("Notes for the workshop", ["Midsize grips", "", "Left-handed"]),
    ("Member's name", ["Grace", "Grace Hopper", "Ada"]),
  )

  saved = entries.map(entry => {
    visit(tab, control, entry)
    tab.stored(:local, "fittings")
  })

  for (button, at) in [("Undo", 1), ("Undo", 0), ("Redo", 1), ("Redo", 2)] {
    tab.click(button)
    expect tab.stored(:local, "fittings") == saved[at]
  }
}

test "one Undo too many doesn't take a new member away" {
  tab = open_tab("/")
  start_ada(tab)
  tab.type("Loft slider", "1")
  tab.click("Undo")
  expect tab.value("Loft slider") == "0" and tab.is_disabled("Undo")
  tab.press("ctrl+z")
  tab.reload()
  expect members(tab) == "Sample member, [Ada]"
}

test "going back to a member leaves nothing to undo or redo" {
  tab = open_tab("/")
  start_ada(tab)
  start_bo(tab)
  choose(tab, "Ada")
  expect tab.is_disabled("Undo") and tab.is_disabled("Redo")
  tab.press("ctrl+z")
  expect members(tab) == "Sample member, [Ada], Bo"
}

test "Undo outlasts choosing the open member and an unused form, but not opening another" {
  tab = open_tab("/")
  start_ada(tab)
  tab.click("Take out")
  choose(tab, "Ada")
  tab.click("New fitting")
  tab.click("Cancel")
  tab.click("Undo")
  expect club_count(tab) == 14
  tab.click("Redo")
  expect club_count(tab) == 13
  choose(tab, "Sample member")
  expect tab.is_disabled("Undo") and tab.is_disabled("Redo") and club_count(tab) == 14
  choose(tab, "Ada")
  expect club_count(tab) == 13
}

test "Undo brings a deleted member back to their place, and Redo can't delete them again" {
  tab = open_tab("/")
  start_ada(tab)
  start_bo(tab)
  choose(tab, "Ada")
  delete_shown(tab)
  tab.click("Undo")
  expect members(tab) == "Sample member, [Ada], Bo"
  expect tab.value("Measured carry of 7-iron 31°") == "130"
  expect tab.is_disabled("Redo")
}

test "Undo in a tab that missed another's save doesn't erase the member who was started there" {
  other = open_tab("/", browser: "other")
  start_ada(other)
  tab = open_tab("/")
  tab.click("Take out")
  tab.store(:local, "fittings", other.stored(:local, "fittings"), is_heard: false)
  tab.click("Undo")
  tab.reload()
  expect members(tab) == "Sample member, [Ada]"
  expect tab.value("Measured carry of 7-iron 31°") == "130"
}

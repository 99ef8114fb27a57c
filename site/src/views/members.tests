import test_tabs { BrowserTab, css, open_tab }

with test_tabs

fn fill_in_ada(tab: BrowserTab) {
  tab.click("New fitting")
  tab.type("Member's name", " Ada ")
  tab.type("Club 1", "7-wood 21°, bonded")
  for i, yards in [155, 115, 88] { tab.type("Carry of club {i + 1}", "{yards}") }
}

test "a new member gets their own fitting, and the last one is kept" {
  tab = open_tab("/")
  fill_in_ada(tab)
  tab.click("Draw the flights")
  tab.reload()
  expect tab.texts(css(".label.measured text")) == ["PW", "88", "7i", "115", "7W", "155"]
  tab.click("Member: Ada")
  tab.click("Sample member")
  expect tab.texts(css(".label.measured .yards")) == ["118", "150", "225"]
}

test "a form that's incomplete says what's wrong, and starts nothing" {
  (field, typed, problem) = each(
    ("Member's name", " ", "Enter the member's name."),
    ("Carry of club 2", "", "Enter a carry for each of the three clubs."),
    ("Club 3", "7-wood 21°, bonded", "Choose three different clubs."),
  )

  tab = open_tab("/")
  fill_in_ada(tab)
  tab.type(field, typed)
  tab.click("Draw the flights")
  expect tab.is_visible(problem)
  tab.click("Cancel")
  expect tab.is_visible("Member: Sample member")
}

test "a fitting is deleted once that's confirmed, and Undo brings it back" {
  tab = open_tab("/")
  fill_in_ada(tab)
  tab.click("Draw the flights")
  for answer in ["Cancel", "Delete"] {
    tab.click("Member: Ada")
    tab.click("Delete this fitting")
    tab.click(answer)
  }

  expect tab.is_visible("Member: Sample member")
  tab.click("Undo")
  expect tab.is_visible("Member: Ada")
}

test "a half-typed carry doesn't go to the member that another tab opens" {
  (first, second) = (open_tab("/"), open_tab("/"))
  first.type("Measured carry of 7-iron 31°", "160")
  fill_in_ada(second)
  second.click("Draw the flights")
  first.press("enter")
  expect first.value("Measured carry of 7-iron 31°") == "115"
}

test "the form marks the carry that it refused" {
  tab = open_tab("/")
  fill_in_ada(tab)
  tab.type("Carry of club 2", "115.5")
  tab.click("Draw the flights")
  expect tab.name_of(css("[aria-invalid=true]")) == "Carry of club 2"
}

// Leaves the sample member's fitting open, with the others after it.
fn add_members(tab: BrowserTab, names: [Str]) {
  for name in names {
    fill_in_ada(tab)
    tab.type("Member's name", name)
    tab.click("Draw the flights")
  }

  tab.click("Member: {names[names.size - 1]}")
  tab.click("Sample member")
}

test "a member who was opened while a deletion waited for its answer stays open" {
  set_time_limit(120s)
  (first, second) = (open_tab("/"), open_tab("/"))
  add_members(first, ["Ada", "Bo"])
  first.click("Member: Sample member")
  first.click("Delete this fitting")
  second.click("Member: Sample member")
  second.click("Ada")
  first.click("Delete")
  expect second.texts(css(".member")) == ["Ada"]
  second.click("Member: Ada")
  expect second.texts(css("[role=menuitemradio]")) == ["Ada", "Bo"]
}

test "a half-typed carry doesn't go to the member who takes a deleted one's place" {
  tab = open_tab("/")
  add_members(tab, ["Ada"])
  tab.type("Yards hit with this build", "160")
  tab.click("Member: Sample member")
  tab.click("Delete this fitting")
  tab.click("Delete")
  expect tab.is_visible("Member: Ada") and tab.value("Yards hit with this build") == ""
}

test "a half-typed name doesn't go to the member that another tab opens" {
  (first, second) = (open_tab("/"), open_tab("/"))
  add_members(first, ["Ada"])
  first.click("Build sheet")
  first.type("Member's name", "Grace")
  second.click("Member: Grace")
  second.click("Ada")
  first.press("tab")
  expect second.texts(css(".member")) == ["Ada"]
}

test "a half-typed carry isn't recorded for the next member when another tab deletes this one" {
  (first, second) = (open_tab("/"), open_tab("/"))
  add_members(second, ["Ada"])
  first.type("Measured carry of 7-iron 31°", "160")
  second.click("Member: Sample member")
  second.click("Delete this fitting")
  second.click("Delete")
  first.press("enter")
  expect first.value("Measured carry of 7-iron 31°") == "115"
}

import test_tabs { BrowserTab, css, open_tab }

with test_tabs

fn fill_in_ada(tab: BrowserTab) {
  tab.click("New fitting")
  tab.type("Member's name", " Ada ")
  tab.type("Club 1", "7-wood 21°, bonded")
  for i, yards in [155, 115, 88] { tab.type("Carry of club {i + 1}", "{yards}") }
}

test "a new member gets their own fitting, and the last one is kept" {
  tab = open_tab("/")
  fill_in_ada(tab)
  tab.click("Draw the flights")
  tab.reload()
  expect tab.texts(css(".label.measured text")) == ["PW", "88", "7i", "115", "7W", "155"]
  tab.click("Member: Ada")
  tab.click("Sample member")
  expect tab.texts(css(".label.measured .yards")) == ["118", "150", "225"]
}

test "a form that's incomplete says what's wrong, and starts nothing" {
  (field, typed, problem) = each(
    ("Member's name", " ", "Enter the member's name."),
    ("Carry of club 2", "", "Enter a carry for each of the three clubs."),
    ("Club 3", "7-wood 21°, bonded", "Choose three different clubs."),
  )

  tab = open_tab("/")
  fill_in_ada(tab)
  tab.type(field, typed)
  tab.click("Draw the flights")
  expect tab.is_visible(problem)
  tab.click("Cancel")
  expect tab.is_visible("Member: Sample member")
}

test "a fitting is deleted once that's confirmed, and Undo brings it back" {
  tab = open_tab("/")
  fill_in_ada(tab)
  tab.click("Draw the flights")
  for answer in ["Cancel", "Delete"] {
    tab.click("Member: Ada")
    tab.click("Delete this fitting")
    tab.click(answer)
  }

  expect tab.is_visible("Member: Sample member")
  tab.click("Undo")
  expect tab.is_visible("Member: Ada")
}

test "a half-typed carry doesn't go to the member that another tab opens" {
  (first, second) = (open_tab("/"), open_tab("/"))
  first.type("Measured carry of 7-iron 31°", "160")
  fill_in_ada(second)
  second.click("Draw the flights")
  first.press("enter")
  expect first.value("Measured carry of 7-iron 31°") == "115"
}

test "the form marks the carry that it refused" {
  tab = open_tab("/")
  fill_in_ada(tab)
  tab.type("Carry of club 2", "115.5")
  tab.click("Draw the flights")
  expect tab.name_of(css("[aria-invalid=true]")) == "Carry of club 2"
}

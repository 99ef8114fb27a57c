import test_tabs { css, open_tab }
import ../helpers {
  choose, delete_shown, fill_in, iron_field, measured_carries, members, record_field, shown_member,
  start, start_ada, start_bo,
}

with test_tabs

const seven_wood = "7-wood 21°, bonded"

test "a new member gets their own fitting, and the last one is kept" {
  tab = open_tab("/")
  start(tab, " Ada ", [155, 115, 88], heads: [seven_wood])
  tab.reload()
  expect measured_carries(tab) == "PW 88, 7i 115, 7W 155"
  expect tab.is_visible("Member: Ada")
  choose(tab, "Sample member")
  expect measured_carries(tab) == "PW 118, 7i 150, Dr 225"
}

test "a form that's incomplete says what's wrong, and starts nothing" {
  (field, typed, problem) = each(
    ("Member's name", " ", "Enter the member's name."),
    ("Carry of club 2", "", "Enter a carry for each of the three clubs."),
    ("Club 3", seven_wood, "Choose three different clubs."),
  )

  tab = open_tab("/")
  fill_in(tab, "Ada", [155, 115, 88], heads: [seven_wood])
  tab.type(field, typed)
  tab.click("Draw the flights")
  expect tab.is_visible(problem)
  tab.click("Cancel")
  expect tab.is_visible("Member: Sample member")
}

test "a fitting is deleted once that's confirmed, and Undo brings it back" {
  tab = open_tab("/")
  start_ada(tab)
  choose(tab, "Delete this fitting")
  tab.click("Cancel")
  expect tab.is_visible("Member: Ada")
  delete_shown(tab)
  expect tab.is_visible("Member: Sample member")
  tab.click("Undo")
  expect tab.is_visible("Member: Ada")
}

test "a half-typed carry doesn't go to the member that another tab opens" {
  (first, second) = (open_tab("/"), open_tab("/"))
  first.type(iron_field, "160")
  start_ada(second)
  first.press("enter")
  expect first.value(iron_field) == "130"
}

test "the form marks the carry that it refused" {
  tab = open_tab("/")
  fill_in(tab, "Ada", [155, 115, 88], heads: [seven_wood])
  tab.type("Carry of club 2", "115.5")
  tab.click("Draw the flights")
  expect tab.name_of(css("[aria-invalid=true]")) == "Carry of club 2"
}

test "a member who was opened while a deletion waited for its answer stays open" {
  set_time_limit(120s)
  (first, second) = (open_tab("/"), open_tab("/"))
  start_ada(first)
  start_bo(first)
  choose(first, "Sample member")
  choose(first, "Delete this fitting")
  choose(second, "Ada")
  first.click("Delete")
  expect members(second) == "[Ada], Bo"
}

test "a half-typed carry doesn't go to the member who takes a deleted one's place" {
  tab = open_tab("/")
  start_ada(tab)
  choose(tab, "Sample member")
  tab.type(record_field, "160")
  delete_shown(tab)
  expect tab.is_visible("Member: Ada") and tab.value(record_field) == ""
}

test "a half-typed name doesn't go to the member that another tab opens" {
  (first, second) = (open_tab("/"), open_tab("/"))
  start_ada(first)
  choose(first, "Sample member")
  first.click("Build sheet")
  first.type("Member's name", "Grace")
  expect shown_member(second) == "Grace"
  choose(second, "Ada")
  first.press("tab")
  expect shown_member(second) == "Ada"
}

test "a half-typed carry isn't recorded for the next member when another tab deletes this one" {
  (first, second) = (open_tab("/"), open_tab("/"))
  start_ada(second)
  choose(second, "Sample member")
  first.type(iron_field, "160")
  delete_shown(second)
  first.press("enter")
  expect first.value(iron_field) == "130"
}

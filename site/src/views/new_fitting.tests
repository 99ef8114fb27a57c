import test_tabs { open_tab }
import ../helpers { choose, fill_in, measured_carries, start }

with test_tabs

const seven_wood = "7-wood 21°, bonded"

test "a new member gets their own fitting, and the last one is kept" {
  tab = open_tab("/")
  start(tab, " Ada ", [155, 115, 88], heads: [seven_wood])
  tab.reload()
  expect measured_carries(tab) == "PW 88, 7i 115, 7W 155"
  expect tab.is_visible("Member: Ada")
  choose(tab, "Sample member")
  expect measured_carries(tab) == "PW 118, 7i 150, Dr 225"
}

test "a form that's incomplete says what's wrong, and starts nothing" {
  (field, typed, problem) = each(
    ("Member's name", " ", "Enter the member's name."),
    ("Carry of club 2", "", "Enter a carry for each of the three clubs."),
    ("Club 3", seven_wood, "Choose three different clubs."),
  )

  tab = open_tab("/")
  fill_in(tab, "Ada", [155, 115, 88], heads: [seven_wood])
  tab.type(field, typed)
  tab.click("Draw the flights")
  expect tab.is_visible(problem)
  tab.click("Cancel")
  expect tab.is_visible("Member: Sample member")
}

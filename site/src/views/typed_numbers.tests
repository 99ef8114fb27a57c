// Which text is taken as a carry or a budget, and what a field does with the rest. When it's taken
// is in entries.tests.
import test_tabs { css, open_tab }
import ../helpers {
  driver_field, enter, enter_budget, fill_in, iron_field, measured_carries, open_in_chromium,
  open_marked, record_field,
}

with test_tabs

const enter_yards = "Enter whole yards from 15 to 350."

const typed_carries: List<(Text, Int?)> = [
  ("15", 15), ("350", 350), (" 160 ", 160), ("+0160", 160), ("１６０", 160), ("١٦٠", 160),
  ("14", none), ("351", none), ("-160", none), ("160.5", none), ("160,5", none), ("1 60", none),
  ("160 yd", none), ("99999999999999999999", none),
]

test "every field for a carry either takes what's typed, or says what to enter" {
  set_time_limit(120s)
  (typed, yards) = typed_carries[each(0..typed_carries.size)]
  tab = open_tab("/")
  field = each(iron_field, record_field, "Carry of club 2")
  if field == "Carry of club 2" { fill_in(tab, "Ada", [225, 150, 118]) }
  enter(tab, field, typed)
  expect measured_carries(tab).split_text(", ").list().has("7i {yards else 150}")
  expect tab.is_visible(enter_yards) == (yards is none)
}

test "a measured carry that's refused says what to enter, and goes back to the old one" {
  set_time_limit(120s)
  (field, yards) = each((iron_field, "150"), (driver_field, "225"))
  tab = open_tab("/")
  tab.type(field, each("", "far", "14", "351", "150.5"))
  tab.press("tab")
  expect tab.is_visible(enter_yards) and tab.value(field) == yards
  expect measured_carries(tab) == "PW 118, 7i 150, Dr 225"
}

test "Record says nothing of an empty field, and leaves a refused carry there to be corrected" {
  tab = open_in_chromium()
  tab.click("Record")
  expect tab.count(css(".toast")) == 0 and tab.is_disabled("Undo") and tab.is_focused(record_field)
  tab.type(record_field, "14")
  tab.click("Record")
  expect tab.count(css(".toast")) == 1 and tab.is_visible(enter_yards)
  expect tab.value(record_field) == "14" and tab.is_focused(record_field)
}

test "the form marks the carry that it refused" {
  tab = open_tab("/")
  fill_in(tab, "Ada", [155, 115, 88])
  tab.type("Carry of club 2", "115.5")
  tab.click("Draw the flights")
  expect tab.name_of(css("[aria-invalid=true]")) == "Carry of club 2"
}

const typed_budgets: List<(Text, Text?)> = [
  ("0", "0"), ("9999", "9999"), (" 0160 ", "160"), ("１６０", "160"), ("", ""), ("  ", ""),
  ("12.50", none), ("-1", none), ("10000", none), ("1e3", none), ("1,000", none), ("$20", none),
  ("99999999999999999999", none),
]

test "a budget is whole dollars or blank, and anything else leaves the old one" {
  set_time_limit(120s)
  (typed, taken) = typed_budgets[each(0..typed_budgets.size)]
  tab = open_marked()
  enter_budget(tab, "7")
  enter_budget(tab, typed)
  expect tab.is_visible("Enter whole dollars from 0 to 9999.") == (taken is none)
  expect tab.value("Budget") == (taken else "7")
  tab.reload()
  expect tab.value("Budget") == (taken else "7")
}

// When what's typed for a carry or a budget counts, and when it's dropped.
import test_tabs { BrowserTab, css, open_tab, wait }
import ./helpers { choose, mark, start_ada, start_bo, type_budget }

with test_tabs

const iron = "Measured carry of 7-iron 31°"
const dropped = "An unfinished entry was dropped."

// Only a real browser has these events in their real order. Asking for a layout moves a test there.
fn open_in_chromium() -> BrowserTab {
  tab = open_tab("/")
  _ = tab.bounding_box(css("h1"))
  tab
}

test "a half-typed carry is dropped on the way to another member, and entered by any other click" {
  set_time_limit(120s)
  tab = open_in_chromium()
  start_ada(tab)
  choose(tab, "Sample member")
  tab.type(iron, "15")
  tab.click("Member: Sample member")
  expect tab.value(iron) == "150"
  tab.click("Ada")
  expect tab.is_visible(dropped)
  choose(tab, "Sample member")
  expect tab.value(iron) == "150"
  tab.type(iron, "15")
  start_bo(tab)
  choose(tab, "Sample member")
  expect tab.value(iron) == "150"
  tab.type(iron, "155")
  tab.click("Driver")
  expect tab.texts(css(".label.measured .yards")) == ["118", "155", "225"]
  tab.click("Undo")
  expect tab.value(iron) == "150"
}

test "a half-typed budget is dropped on the way to another member, and entered by Tab" {
  set_time_limit(120s)
  tab = open_in_chromium()
  start_ada(tab)
  mark(tab)
  type_budget(tab, "500")
  tab.type("Budget", "6")
  for member in ["Sample member", "Ada"] { choose(tab, member) }
  expect tab.value("Budget") == "500" and tab.is_visible(dropped)
  wait(6s)
  tab.type("Budget", "600")
  tab.press("tab")
  for member in ["Sample member", "Ada"] { choose(tab, member) }
  expect tab.value("Budget") == "600" and not tab.is_visible(dropped)
}

import test_tabs { open_tab }
import ../helpers { choose, delete_shown, members, start_ada, start_bo }

with test_tabs

test "a fitting is deleted once that's confirmed, and Undo brings it back" {
  tab = open_tab("/")
  start_ada(tab)
  choose(tab, "Delete this fitting")
  tab.click("Cancel")
  expect tab.is_visible("Member: Ada")
  delete_shown(tab)
  expect tab.is_visible("Member: Sample member")
  tab.click("Undo")
  expect tab.is_visible("Member: Ada")
}

test "a member who was opened while a deletion waited for its answer stays open" {
  set_time_limit(120s)
  (first, second) = (open_tab("/"), open_tab("/"))
  start_ada(first)
  start_bo(first)
  choose(first, "Sample member")
  choose(first, "Delete this fitting")
  choose(second, "Ada")
  first.click("Delete")
  expect members(second) == "[Ada], Bo"
}

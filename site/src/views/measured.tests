import test_tabs { css, open_tab }
import ../helpers { carries, driver_field, enter, iron_field, measured_carries }

with test_tabs

test "a new measurement redraws its neighbors, and is still there after a reload" {
  tab = open_tab("/")
  enter(tab, iron_field, "160")
  tab.reload()
  expect measured_carries(tab) == "PW 118, 7i 160, Dr 225"
  expect carries(tab).contains("8i 147,")
}

test "a distance that makes no sense is turned down" {
  tab = open_tab("/")
  tab.type(iron_field, each("", "far", "14", "351", "150.5"))
  tab.press("tab")
  expect measured_carries(tab) == "PW 118, 7i 150, Dr 225"
  expect tab.value(iron_field) == "150"
}

test "a likely slip is kept as it was typed, with a warning" {
  tab = open_tab("/")
  expect tab.count(css(".measured .alert")) == 0
  enter(tab, iron_field, "250")
  expect measured_carries(tab) == "PW 118, Dr 225, 7i 250"
  expect tab.count(css(".measured .alert")) == 1
}

test "a refused carry says what to enter, and the old one is kept" {
  tab = open_tab("/")
  tab.type(driver_field, each("230.5", "14", "351", "far"))
  tab.press("tab")
  expect tab.is_visible("Enter whole yards from 15 to 350.")
  expect measured_carries(tab) == "PW 118, 7i 150, Dr 225"
  expect tab.value(driver_field) == "225"
}

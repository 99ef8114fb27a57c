import test_tabs { css, open_tab }
import ../helpers { carries, enter, iron_field, measured_carries }

with test_tabs

test "a new measurement redraws its neighbors, and is still there after a reload" {
  tab = open_tab("/")
  enter(tab, iron_field, "160")
  tab.reload()
  expect measured_carries(tab) == "PW 118, 7i 160, Dr 225"
  expect carries(tab).contains("8i 147,")
}

test "a likely slip is kept as it was typed, with a warning" {
  tab = open_tab("/")
  expect tab.count(css(".measured .alert")) == 0
  enter(tab, iron_field, "250")
  expect measured_carries(tab) == "PW 118, Dr 225, 7i 250"
  expect tab.count(css(".measured .alert")) == 1
}

import test_tabs { css, open_tab }

with test_tabs

const iron_field = "Measured carry of 7-iron 31°"

test "a new measurement redraws its neighbors, and is still there after a reload" {
  tab = open_tab("/")
  tab.type(iron_field, "160")
  tab.press("enter")
  tab.reload()
  expect tab.texts(css(".label.measured .yards")) == ["118", "160", "225"]
  expect tab.texts(css(".label[data-stamp=iron_8] .yards")) == ["147"]
}

test "a distance that makes no sense is turned down" {
  tab = open_tab("/")
  tab.type(iron_field, each("", "far", "14", "351", "150.5"))
  tab.press("tab")
  expect tab.texts(css(".label.measured .yards")) == ["118", "150", "225"]
  expect tab.value(iron_field) == "150"
}

test "a likely slip is kept as it was typed, with a warning" {
  tab = open_tab("/")
  expect tab.count(css(".measured .alert")) == 0
  tab.type(iron_field, "250")
  tab.press("enter")
  expect tab.texts(css(".label.measured .yards")) == ["118", "225", "250"]
  expect tab.count(css(".measured .alert")) == 1
}

test "a refused carry says what to enter, and the old one is kept" {
  tab = open_tab("/")
  tab.type("Measured carry of Driver 10.5°", each("230.5", "14", "351", "far"))
  tab.press("tab")
  expect tab.is_visible("Enter whole yards from 15 to 350.")
  expect tab.texts(css(".label[data-stamp=driver] .yards")) == ["225"]
  expect tab.value("Measured carry of Driver 10.5°") == "225"
}

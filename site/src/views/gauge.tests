import test_tabs { css, open_tab }

with test_tabs

test "the gauge follows length, shaft and head weight" {
  tab = open_tab("/")
  reading = css(".gauge .verdict, .gauge .comparison")
  expect tab.texts(reading) == ["D1 feels medium", "It matches the set's D1."]
  tab.type("Length slider", "2")
  expect tab.texts(reading) == ["D4 feels heavy", "3 points over the set's D1."]
  expect (tab.attribute(css(".needle"), "style") else "").contains(" -3deg")
  tab.type("Length slider", "0")
  tab.type("Shaft", "Graphite 60 g, regular")
  expect tab.texts(reading) == ["C7 feels light", "4 points under the set's D1."]
  tab.type("Weight slider", "8")
  expect tab.texts(reading) == ["D1 feels medium", "It matches the set's D1."]
}

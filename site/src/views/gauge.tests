import test_tabs { css, open_tab }
import ../helpers { lock }

with test_tabs

const reading = css(".gauge .verdict, .gauge .comparison")

test "the gauge follows length, shaft and head weight" {
  tab = open_tab("/")
  expect tab.texts(reading) == ["D1 feels medium", "It matches the set's D1."]
  tab.type("Length slider", "2")
  expect tab.texts(reading) == ["D4 feels heavy", "3 points over the set's D1."]
  expect (tab.attribute(css(".needle"), "style") else "").contains(" -3deg")
  tab.type("Length slider", "0")
  tab.type("Shaft", "Graphite 60 g, regular")
  expect tab.texts(reading) == ["C7 feels light", "4 points under the set's D1."]
  tab.type("Weight slider", "8")
  expect tab.texts(reading) == ["D1 feels medium", "It matches the set's D1."]
}

test "a putter isn't compared with the set, and nor is a wedge when there's no set" {
  tab = open_tab("/")
  tab.click("Putter")
  expect tab.texts(reading) == ["D6 feels heavy", "A putter needn't match the set."]
  lock(tab, "Sand wedge")
  tab.type("Club count", "Up to 2")
  expect tab.texts(reading) == ["D3 feels medium", "There's no set to compare it with."]
}

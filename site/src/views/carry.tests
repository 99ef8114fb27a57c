import test_tabs { css, open_tab }

with test_tabs

const field = "Yards hit with this build"

test "a shot from the range replaces the estimate, until it's forgotten" {
  tab = open_tab("/")
  tab.click("Sand wedge")
  expect tab.texts(css(".carry .verdict")) == ["85 yd estimated"]
  tab.type(field, "92")
  tab.click("Record")
  expect tab.texts(css(".carry .verdict")) == ["92 yd measured"] and tab.value(field) == ""
  expect tab.texts(css(".label.measured .yards")) == ["92", "118", "150", "225"]
  tab.click("Forget Sand wedge 56°")
  expect tab.texts(css(".carry .verdict")) == ["85 yd estimated"]
  expect tab.count(css("section.measured button")) == 0
}

test "two builds of one club each keep their own measurement" {
  tab = open_tab("/")
  tab.type("Loft slider", "2")
  tab.type(field, "141")
  tab.click("Record")
  expect tab.value("Measured carry of 7-iron 32°") == "141"
  tab.type("Length slider", "4")
  tab.click("Go back to the build that measured 150 yd")
  expect tab.texts(css(".carry .verdict")) == ["150 yd measured"]
}

test "a distance that's out of range or was meant for another club isn't recorded" {
  tab = open_tab("/")
  tab.type(field, "1500")
  tab.click("Record")
  expect tab.texts(css(".carry .verdict")) == ["150 yd measured"]
  tab.type(field, "155")
  tab.click("Driver")
  expect tab.value(field) == ""
}

test "the panel gives a flight's height and landing angle, and a putter has no panel" {
  tab = open_tab("/")
  expect tab.texts(css(".carry small")) == ["About 27 yd high, lands at 44°"]
  tab.click("Putter")
  expect tab.count(css(".carry")) == 0
}

import test_tabs { BrowserTab, css, open_tab }

with test_tabs

const field = "Yards hit with this build"

test "a shot from the range replaces the estimate, until it's forgotten" {
  tab = open_tab("/")
  tab.click("Sand wedge")
  expect tab.texts(css(".carry .verdict")) == ["85 yd estimated"]
  tab.type(field, "92")
  tab.click("Record")
  expect tab.texts(css(".carry .verdict")) == ["92 yd measured"] and tab.value(field) == ""
  expect tab.texts(css(".label.measured .yards")) == ["92", "118", "150", "225"]
  tab.click("Forget Sand wedge 56°")
  expect tab.texts(css(".carry .verdict")) == ["85 yd estimated"]
  expect tab.count(css("section.measured button")) == 0
}

test "two builds of one club each keep their own measurement" {
  tab = open_tab("/")
  tab.type("Loft slider", "2")
  tab.type(field, "141")
  tab.click("Record")
  expect tab.value("Measured carry of 7-iron 32°") == "141"
  tab.type("Length slider", "4")
  tab.click("Go back to the build that measured 150 yd")
  expect tab.texts(css(".carry .verdict")) == ["150 yd measured"]
}

test "a distance that's out of range or was meant for another club isn't recorded" {
  tab = open_tab("/")
  tab.type(field, "1500")
  tab.click("Record")
  expect tab.texts(css(".carry .verdict")) == ["150 yd measured"]
  tab.type(field, "155")
  tab.click("Driver")
  expect tab.value(field) == ""
}

test "the panel gives a flight's height and landing angle, and a putter has no panel" {
  tab = open_tab("/")
  expect tab.texts(css(".carry small")) == ["About 27 yd high, lands at 44°"]
  tab.click("Putter")
  expect tab.count(css(".carry")) == 0
}

const sample_carries = "74 85 118 130 140 150 160 167 173 183 201 207 225"

fn carries(tab: BrowserTab) -> Text { tab.texts(css(".label .yards")).join(" ") }

// Changes one part of the club on the workbench, and records how far it then carries.
fn try_out(tab: BrowserTab, part: Str, choice: Str, yards: Int) {
  tab.type(part, choice)
  tab.type(field, "{yards}")
  tab.click("Record")
}

test "a trial that goes back on the rack changes no carry, and stays in the list" {
  (club, part, tried, yards, kept) = each(
    ("7-iron", "Shaft", "Graphite 60 g, regular", 165, "Steel 105 g, regular"),
    ("7-iron", "Head", "7-iron 34°, forged", 130, "7-iron 31°, cast cavity"),
    ("Driver", "Shaft", "Graphite 50 g, soft", 205, "Graphite 60 g, regular"),
  )

  tab = open_tab("/")
  tab.click(club)
  try_out(tab, part, tried, yards)
  tab.type(part, kept)
  expect carries(tab) == sample_carries
  expect tab.texts(css(".suggestions h3"))[0] == "Gap wedge 50° in, 5-iron out"
  expect tab.count(css("section.measured li")) == 4
}

test "irons that are matched to a trial follow it, and the other families don't" {
  tab = open_tab("/")
  try_out(tab, "Shaft", "Graphite 60 g, regular", 165)
  tab.click("Match all irons to this shaft and length")
  expect carries(tab) == "74 85 120 136 151 165 174 180 183 185 201 207 225"
  expect tab.texts(css(".label .mark")).join(" ") == "LW SW PW 9i 8i 7i 6i 5i 4H 4i 5W 3W Dr"
  expect tab.texts(css(".label.measured .mark")) == ["7i", "Dr"]
}

test "two trials give the same carries in either order, and after a reload" {
  light = ("Graphite 60 g, regular", 165)
  heavy = ("Steel 120 g, stiff", 142)
  tab = open_tab("/")
  for (shaft, yards) in each([light, heavy], [heavy, light]) { try_out(tab, "Shaft", shaft, yards) }
  tab.type("Shaft", "Steel 105 g, regular")
  expect carries(tab) == sample_carries
  tab.reload()
  expect carries(tab) == sample_carries
  tab.type("Shaft", "Steel 95 g, soft")
  expect tab.texts(css(".carry .verdict")) == ["151 yd estimated"]
}

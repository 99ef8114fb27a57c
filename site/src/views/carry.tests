import test_tabs { BrowserTab, css, open_tab }
import ../helpers { carries, headlines, measured_carries, record, record_field, start }

with test_tabs

const sample_irons = "LW 74, SW 85, PW 118, 9i 130, 8i 140, 7i 150, 6i 160, 5i 167, 4i 173"
const sample_carries: Text = "{sample_irons}, 4H 183, 5W 201, 3W 207, Dr 225"

// Changes one part of the club on the workbench, and records how far it then carries.
fn try_out(tab: BrowserTab, part: Str, choice: Str, yards: Int) {
  tab.type(part, choice)
  record(tab, yards)
}

fn try_a_7_wood(tab: BrowserTab, yards: Int) {
  tab.click("Adjust the 5-wood")
  try_out(tab, "Head", "7-wood 21°, bonded", yards)
  tab.type("Head", "5-wood 18°, bonded")
}

test "a shot from the range replaces the estimate, until it's forgotten" {
  tab = open_tab("/")
  tab.click("Sand wedge")
  expect tab.texts(css(".carry .verdict")) == ["85 yd estimated"]
  tab.type(record_field, "92")
  tab.click("Record")
  expect tab.texts(css(".carry .verdict")) == ["92 yd measured"] and tab.value(record_field) == ""
  expect measured_carries(tab) == "SW 92, PW 118, 7i 150, Dr 225"
  tab.click("Forget Sand wedge 56°")
  expect tab.texts(css(".carry .verdict")) == ["85 yd estimated"]
  expect tab.count(css("section.measured button")) == 0
}

test "two builds of one club each keep their own measurement" {
  tab = open_tab("/")
  tab.type("Loft slider", "2")
  record(tab, 141)
  expect tab.value("Measured carry of 7-iron 32°") == "141"
  tab.type("Length slider", "4")
  tab.click("Go back to the build that measured 150 yd")
  expect tab.texts(css(".carry .verdict")) == ["150 yd measured"]
}

test "the panel gives a flight's height and landing angle, and a putter has no panel" {
  tab = open_tab("/")
  expect tab.texts(css(".carry small")) == ["About 27 yd high, lands at 44°"]
  tab.click("Putter")
  expect tab.count(css(".carry")) == 0
}

test "a trial that goes back on the rack changes no carry, and stays in the list" {
  (club, part, tried, yards, kept) = each(
    ("7-iron", "Shaft", "Graphite 60 g, regular", 165, "Steel 105 g, regular"),
    ("7-iron", "Head", "7-iron 34°, forged", 130, "7-iron 31°, cast cavity"),
    ("Driver", "Shaft", "Graphite 50 g, soft", 205, "Graphite 60 g, regular"),
  )

  tab = open_tab("/")
  tab.click(club)
  try_out(tab, part, tried, yards)
  tab.type(part, kept)
  expect carries(tab) == sample_carries
  expect headlines(tab)[0] == "Gap wedge 50° in, 5-iron out"
  expect tab.count(css("section.measured li")) == 4
}

test "irons that are matched to a trial follow it, and the other families don't" {
  tab = open_tab("/")
  try_out(tab, "Shaft", "Graphite 60 g, regular", 165)
  tab.click("Match all irons to this shaft and length")
  expect carries(tab)
    == "LW 74, SW 85, PW 120, 9i 136, 8i 151, 7i 165, 6i 174, 5i 180, 4H 183, "
      + "4i 185, 5W 201, 3W 207, Dr 225"
  expect measured_carries(tab) == "7i 165, Dr 225"
}

test "two trials give the same carries in either order, and after a reload" {
  light = ("Graphite 60 g, regular", 165)
  heavy = ("Steel 120 g, stiff", 142)
  tab = open_tab("/")
  for (shaft, yards) in each([light, heavy], [heavy, light]) { try_out(tab, "Shaft", shaft, yards) }
  tab.type("Shaft", "Steel 105 g, regular")
  expect carries(tab) == sample_carries
  tab.reload()
  expect carries(tab) == sample_carries
  tab.type("Shaft", "Steel 95 g, soft")
  expect tab.texts(css(".carry .verdict")) == ["151 yd estimated"]
}

test "trying a 7-wood leaves the irons beside a measured 5-iron, and the best swap, alone" {
  tab = open_tab("/")
  tab.click("Adjust the 5-iron")
  record(tab, 167)
  try_a_7_wood(tab, 180)
  expect carries(tab) == "{sample_irons}, 4H 184, 5W 190, 3W 201, Dr 225"
  expect headlines(tab)[0] == "Gap wedge 50° in, 5-iron out"
}

test "trying a 7-wood moves only the woods" {
  tab = open_tab("/")
  try_a_7_wood(tab, 175)
  expect carries(tab) == "{sample_irons}, 4H 183, 5W 187, 3W 198, Dr 225"
}

test "the woods follow a measured wood, and once that's forgotten, a measured hybrid" {
  tab = open_tab("/")
  is_wood_first = each(true, false)
  if is_wood_first { try_a_7_wood(tab, 175) }
  tab.click("Adjust the 4-hybrid")
  record(tab, 190)
  if not is_wood_first { try_a_7_wood(tab, 175) }
  if each(false, true) { tab.reload() }
  expect carries(tab) == "{sample_irons}, 5W 187, 4H 190, 3W 198, Dr 225"
  expect measured_carries(tab) == "PW 118, 7i 150, 4H 190, Dr 225"
  tab.click("Forget 7-wood 21°")
  expect carries(tab) == "{sample_irons}, 4H 190, 5W 205, 3W 210, Dr 225"
}

test "hybrids follow the irons, and not a wood of the same loft" {
  (head, carry) = each(("3-hybrid 19°, rescue", 186), ("4-hybrid 22°, rescue", 179))
  tab = open_tab("/")
  start(tab, "Ada", [174, 169, 141], heads: [
    "7-wood 21°, bonded",
    "4-iron 21°, cast cavity",
    "7-iron 31°, cast cavity",
  ])
  tab.click("Adjust the 5-wood")
  tab.type("Head", head)
  tab.type("Shaft", "Graphite 75 g, firm")
  expect tab.texts(css(".carry .verdict")) == ["{carry} yd estimated"]
}

test "a familiar hybrid guides the woods and the driver, and not the irons" {
  tab = open_tab("/")
  start(tab, "Ada", [165, 160, 110], heads: [
    "4-hybrid 22°, rescue",
    "5-iron 24°, cast cavity",
    "Pitching wedge 44°, cast cavity",
  ])
  expect carries(tab)
    == "LW 68, SW 79, PW 110, 9i 122, 8i 133, 7i 143, 6i 153, 5i 160, 4H 165, "
      + "4i 166, 5W 182, 3W 187, Dr 205"
}

test "a wood guides every club when no hybrid or iron has been measured" {
  tab = open_tab("/")
  start(tab, "Ada", [200, 172, 73], heads: [
    "Driver 10.5°, adjustable",
    "5-wood 18°, bonded",
    "Sand wedge 56°, forged",
  ])
  expect carries(tab)
    == "LW 63, SW 73, PW 101, 9i 111, 8i 120, 7i 129, 6i 136, 5i 142, 4i 146, "
      + "4H 157, 5W 172, 3W 179, Dr 200"
}

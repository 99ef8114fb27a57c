import test_tabs { css, open_tab }
import ../helpers { carries, mark, measured_carries, open_marked, record }

with test_tabs

// The sample's fairway is 250 yards long, so a yard is 3.76 units from a tee at 30.

test "each club is labeled with its carry, and the measured ones are picked out" {
  tab = open_tab("/")
  expect carries(tab)
    == "LW 74, SW 85, PW 118, 9i 130, 8i 140, 7i 150, 6i 160, 5i 167, 4i 173, "
      + "4H 183, 5W 201, 3W 207, Dr 225"
  expect measured_carries(tab) == "PW 118, 7i 150, Dr 225"
}

test "a flight leaves the tee and lands on its carry" {
  tab = open_tab("/")
  path = tab.attribute(css(".trace[data-stamp=iron_7] path"), "d") else ""
  expect path.starts_with("M30 262 ") and path.ends_with(" L594.0 262.0")
  expect tab.attribute(css(".trace[data-stamp=driver] circle"), "cx") == "876"
}

test "85 to 100 yards is marked as uncovered, and two stretches as covered twice" {
  tab = open_tab("/")
  expect tab.attribute(css(".zone.uncovered .on-ruler"), "x") == "349.6"
  expect tab.attribute(css(".zone.uncovered .on-ruler"), "width") == "56.4"
  expect tab.texts(css(".zone.doubled text")) == ["12 yd", "12 yd"]
}

test "the scoreboard adds up what the picture shows" {
  expect open_tab("/").texts(css(".scoreboard dd")) == ["33 yd", "15 yd", "2 pairs"]
}

test "the ruler is covered for the 18 yards short of each carry" {
  tab = open_tab("/")
  expect tab.count(css(".reach[width='67.7']")) == 13

  // The lob wedge reaches back to 56 yards, and the driver to 207.
  expect tab.count(css(".reach[x='240.6'], .reach[x='808.3']")) == 2
}

test "a flag stays at a measured distance after its club is taken out" {
  tab = open_tab("/")
  tab.click("Take out")
  expect tab.count(css(".flag")) == 3 and tab.count(css(".flag[d^='M594 ']")) == 1
}

test "own clubs are marked where they land, if they're altered or left at home" {
  tab = open_marked()
  legend = "Own club, altered or left at home"
  expect tab.count(css(".former")) == 0 and not tab.is_visible(legend)
  tab.click("Apply: Gap wedge 50° in, 4-iron out")
  tab.click("7-iron")
  tab.type("Loft slider", "-2")
  tab.click("Putter")
  tab.type("Length slider", "1")
  expect tab.texts(css(".former")) == ["7i", "4i"] and tab.is_visible(legend)
  expect tab.attribute(css(".former[data-stamp=iron_7] circle"), "cx") == "594"
  expect tab.attribute(css(".former[data-stamp=iron_4] circle"), "cx") == "680.5"
}

test "the fairway is long enough for an own club that outcarries the bag" {
  tab = open_tab("/")
  tab.click("Sand wedge")
  record(tab, 85)
  tab.click("Forget Driver 10.5°")
  mark(tab)
  yardages = tab.texts(css(".yardage"))
  for club in ["Driver", "3-wood", "5-wood", "4-hybrid"] {
    tab.click(club)
    tab.click("Take out")
  }

  expect tab.count(css(".former")) == 4 and tab.texts(css(".yardage")) == yardages
}

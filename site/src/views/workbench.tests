import test_tabs { BrowserTab, css, open_tab }
import ../rules/bag { Bag }

with test_tabs

test "a bent club's carry is an estimate, and bending it back restores the measurement" {
  tab = open_tab("/")
  tab.type("Loft slider", "-2")
  expect tab.texts(css(".reading"))[0] == "30° 1° strong"
  expect tab.texts(css(".label.selected .yards")) == ["152"]
  expect tab.texts(css(".label.measured .mark")) == ["PW", "Dr"]
  expect tab.value("Measured carry of 7-iron 31°") == "150"
  tab.type("Loft slider", "0")
  expect tab.texts(css(".label.measured .yards")) == ["118", "150", "225"]
}

test "the loft slider goes only as far as each head allows" {
  tab = open_tab("/")
  expect tab.attribute("Loft slider", "max") == "2"
  tab.click(css(".label[data-stamp=sand]"))
  tab.type("Loft slider", "-4")
  tab.click(css(".label[data-stamp=wood_3]"))
  expect tab.is_disabled("Loft slider") and tab.is_visible("can't be bent")
  tab.click(css(".label[data-stamp=sand]"))
  expect tab.attribute("Loft slider", "min") == "-4" and tab.value("Loft slider") == "-4"
}

test "a new head stays on the workbench, and heads that are in the bag aren't offered" {
  tab = open_tab("/")
  tab.click(css(".label[data-stamp=iron_4]"))
  expect tab.count(css("option[value=forged_4]")) == 1
    and tab.count(css("option[value=forged_5]")) == 0
  tab.type("Head", "7-wood 21°, bonded")
  expect tab.texts(css(".workbench h2")) == ["7-wood"]
  expect tab.value("Shaft") == "graphite_60" and tab.count(css("option[value=steel_105]")) == 0
  expect tab.count(css(".trace[data-stamp=iron_4]")) == 0
}

test "one iron's shaft and length can be given to the rest" {
  tab = open_tab("/")
  tab.type("Shaft", "Graphite 75 g, firm")
  tab.type("Length slider", "2")
  tab.click("Match all irons to this shaft and length")
  tab.click(css(".label[data-stamp=iron_9]"))
  expect tab.value("Shaft") == "graphite_75" and tab.texts(css(".reading"))[1] == "36½ in ½ in long"
  expect tab.is_disabled("Match all irons to this shaft and length")
}

test "a double click takes out only one club" {
  tab = open_tab("/")
  tab.double_click("Take out")
  expect tab.texts(css(".label .mark")).join(" ") == "LW SW PW 9i 8i 6i 5i 4i 4H 5W 3W Dr"
}

test "Undo and Redo of a change of head keep that club on the workbench" {
  tab = open_tab("/")
  tab.click("5-wood")
  tab.type("Head", "7-wood 21°, bonded")
  tab.click("Undo")
  expect tab.texts(css(".workbench h2")) == ["5-wood"]
  tab.click("Redo")
  expect tab.texts(css(".workbench h2")) == ["7-wood"]
}

test "Undo and Redo of a swap put the club that came in on the workbench" {
  tab = open_tab("/")
  tab.click("Apply: Gap wedge 50° in, 5-iron out")
  tab.click("Undo")
  expect tab.texts(css(".workbench h2")) == ["5-iron"]
  tab.click("Redo")
  expect tab.texts(css(".workbench h2")) == ["Gap wedge"]
}

fn club_on_workbench(tab: BrowserTab) -> Text { tab.texts(css(".workbench h2")).join("") }

test "whichever club Undo or Redo exchanges, the workbench follows it only if it was there" {
  set_time_limit(120s)
  outgoing = Bag.standard().in_order()[each(0..13)].stamp().title
  tab = open_tab("/")
  tab.click(outgoing)
  tab.type("Head", "7-wood 21°, bonded")
  tab.type("Head", "3-iron 21°, forged")
  for (button, shown) in [("Undo", "7-wood"), ("Undo", outgoing), ("Redo", "7-wood")] {
    tab.click(button)
    expect club_on_workbench(tab) == shown
  }

  bystander = if outgoing == "9-iron" { "8-iron" } else { "9-iron" }
  tab.click(bystander)
  for button in ["Redo", "Undo", "Undo"] {
    tab.click(button)
    expect club_on_workbench(tab) == bystander
  }
}

test "the workbench follows an exchange of a club that only stood in for one that was gone" {
  tab = open_tab("/")
  for club in ["Driver", "3-wood", "5-wood"] {
    tab.click(club)
    tab.click("Take out")
  }

  tab.click("Lob wedge")
  tab.type("Head", "7-wood 21°, bonded")
  tab.click("Add a club")
  tab.click(css("[role=menuitem]", text: "3-iron 21°, forged"))
  tab.click("Undo")
  expect club_on_workbench(tab) == "7-wood"
  tab.click("Undo")
  expect club_on_workbench(tab) == "Lob wedge"
}

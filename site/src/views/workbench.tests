import test_tabs { BrowserTab, css, open_tab }
import ../helpers {
  at_home, carries, iron_field, jobs, mark, measured_carries, open_marked, total, workbench_job,
}
import ../rules/bag { Bag }

with test_tabs

const back = "Back to the member's own"

fn club_on_workbench(tab: BrowserTab) -> Text { tab.texts(css(".workbench h2")).join("") }

test "a bent club's carry is an estimate, and bending it back restores the measurement" {
  tab = open_tab("/")
  tab.type("Loft slider", "-2")
  expect tab.texts(css(".reading"))[0] == "30° 1° strong"
  expect tab.texts(css(".label.selected .yards")) == ["152"]
  expect measured_carries(tab) == "PW 118, Dr 225"
  expect tab.value(iron_field) == "150"
  tab.type("Loft slider", "0")
  expect measured_carries(tab) == "PW 118, 7i 150, Dr 225"
}

test "the loft slider goes only as far as each head allows" {
  tab = open_tab("/")
  expect tab.attribute("Loft slider", "max") == "2"
  tab.click(css(".label[data-stamp=sand]"))
  tab.type("Loft slider", "-4")
  tab.click(css(".label[data-stamp=wood_3]"))
  expect tab.is_disabled("Loft slider") and tab.is_visible("can't be bent")
  tab.click(css(".label[data-stamp=sand]"))
  expect tab.attribute("Loft slider", "min") == "-4" and tab.value("Loft slider") == "-4"
}

test "a new head stays on the workbench, and heads that are in the bag aren't offered" {
  tab = open_tab("/")
  tab.click(css(".label[data-stamp=iron_4]"))
  expect tab.count(css("option[value=forged_4]")) == 1
    and tab.count(css("option[value=forged_5]")) == 0
  tab.type("Head", "7-wood 21°, bonded")
  expect club_on_workbench(tab) == "7-wood"
  expect tab.value("Shaft") == "graphite_60" and tab.count(css("option[value=steel_105]")) == 0
  expect tab.count(css(".trace[data-stamp=iron_4]")) == 0
}

test "one iron's shaft and length can be given to the rest" {
  tab = open_tab("/")
  tab.type("Shaft", "Graphite 75 g, firm")
  tab.type("Length slider", "2")
  tab.click("Match all irons to this shaft and length")
  tab.click(css(".label[data-stamp=iron_9]"))
  expect tab.value("Shaft") == "graphite_75" and tab.texts(css(".reading"))[1] == "36½ in ½ in long"
  expect tab.is_disabled("Match all irons to this shaft and length")
}

test "a double click takes out only one club" {
  tab = open_tab("/")
  tab.double_click("Take out")
  expect carries(tab)
    == "LW 74, SW 85, PW 118, 9i 130, 8i 140, 6i 160, 5i 167, 4i 173, "
      + "4H 183, 5W 201, 3W 207, Dr 225"
}

test "Undo and Redo of a change of head keep that club on the workbench" {
  tab = open_tab("/")
  tab.click("5-wood")
  tab.type("Head", "7-wood 21°, bonded")
  tab.click("Undo")
  expect club_on_workbench(tab) == "5-wood"
  tab.click("Redo")
  expect club_on_workbench(tab) == "7-wood"
}

test "Undo and Redo of a swap put the club that came in on the workbench" {
  tab = open_tab("/")
  tab.click("Apply: Gap wedge 50° in, 5-iron out")
  tab.click("Undo")
  expect club_on_workbench(tab) == "5-iron"
  tab.click("Redo")
  expect club_on_workbench(tab) == "Gap wedge"
}

test "whichever club Undo or Redo exchanges, the workbench follows it only if it was there" {
  set_time_limit(120s)
  outgoing = Bag.standard().in_order()[each(0..13)].stamp().title
  tab = open_tab("/")
  tab.click(outgoing)
  tab.type("Head", "7-wood 21°, bonded")
  tab.type("Head", "3-iron 21°, forged")
  for (button, shown) in [("Undo", "7-wood"), ("Undo", outgoing), ("Redo", "7-wood")] {
    tab.click(button)
    expect club_on_workbench(tab) == shown
  }

  bystander = if outgoing == "9-iron" { "8-iron" } else { "9-iron" }
  tab.click(bystander)
  for button in ["Redo", "Undo", "Undo"] {
    tab.click(button)
    expect club_on_workbench(tab) == bystander
  }
}

test "the workbench follows an exchange of a club that only stood in for one that was gone" {
  tab = open_tab("/")
  for club in ["Driver", "3-wood", "5-wood"] {
    tab.click(club)
    tab.click("Take out")
  }

  tab.click("Lob wedge")
  tab.type("Head", "7-wood 21°, bonded")
  tab.click("Add a club")
  tab.click(css("[role=menuitem]", text: "3-iron 21°, forged"))
  tab.click("Undo")
  expect club_on_workbench(tab) == "7-wood"
  tab.click("Undo")
  expect club_on_workbench(tab) == "Lob wedge"
}

test "alterations add up, another head is bought, and going back to the member's own is free" {
  tab = open_marked()
  expect not tab.is_visible(back)
  tab.type("Loft slider", "-2")
  tab.type("Length slider", "2")
  tab.type("Weight slider", "2")
  expect workbench_job(tab) == "Alter, $28" and tab.is_visible(back)
  tab.type("Shaft", "Steel 120 g, stiff")
  expect workbench_job(tab) == "Alter, $73" and jobs(tab) == ["7-iron: Alter $73"]
  tab.type("Head", "7-iron 34°, forged")
  expect workbench_job(tab) == "Buy, $140" and total(tab) == "$140"
  expect at_home(tab) == "Left at home: 7-iron 31° (cast cavity)"
  tab.click(back)
  expect workbench_job(tab) == "Keep, $0" and total(tab) == "$0" and at_home(tab) == ""
  expect tab.texts(css(".carry .verdict")) == ["150 yd measured"] and not tab.is_visible(back)
  tab.click("Driver")
  tab.type("Loft slider", "2")
  expect workbench_job(tab) == "Alter, $0" and jobs(tab) == ["Driver: Alter $0"]
  expect tab.texts(css(".bag .due")) == ["Alter $0"]
}

test "a club that's owned bent keeps its head's range, and is added back as it's owned" {
  tab = open_tab("/")
  tab.click("Sand wedge")
  tab.type("Loft slider", "-4")
  mark(tab)
  expect workbench_job(tab) == "Keep, $0"
  expect tab.attribute("Loft slider", "min") == "-4" and tab.attribute("Loft slider", "max") == "4"
  tab.type("Loft slider", "4")
  expect tab.texts(css(".reading strong"))[0] == "58°" and workbench_job(tab) == "Alter, $8"
  tab.click("Take out")
  expect total(tab) == "$0" and at_home(tab) == "Left at home: Sand wedge 54° (forged, 2° strong)"
  tab.click("Add a club")
  tab.click(css("[role=menuitem]", text: "Sand wedge 56°, forged"))
  expect tab.texts(css(".reading strong"))[0] == "54°" and workbench_job(tab) == "Keep, $0"
}

test "the Head list brings an own head back in its own build, whatever club it replaces" {
  tab = open_tab("/")
  tab.type("Loft slider", "1")
  tab.type("Shaft", "Steel 95 g, soft")
  mark(tab)
  tab.type("Head", each("7-iron 34°, forged", "7-wood 21°, bonded"))
  tab.type("Length slider", "3")
  tab.type("Head", "7-iron 31°, cast cavity")
  expect tab.texts(css(".bag .build"))[7] == "Cast cavity, 0.5° weak, 95 g shaft"
  expect workbench_job(tab) == "Keep, $0"
}

test "there's no going back for a name that isn't owned, but there is for the putter" {
  tab = open_marked()
  tab.type("Head", "7-wood 21°, bonded")
  expect workbench_job(tab) == "Buy, $280" and not tab.is_visible(back)
  tab.click("Putter")
  tab.type("Length slider", "-4")
  expect total(tab) == "$295"
  tab.press_in(back, "enter")
  expect total(tab) == "$280" and tab.count(css(".workbench:focus-within")) == 1
}

import test_tabs { css, open_tab, role }
import ../helpers { enter_budget, mark, open_marked, stiffen_irons }

with test_tabs

test "the sheet leads with the order, and gives every club's job" {
  tab = open_tab("/")
  tab.click("Build sheet")
  expect not tab.screen().contains("$")
  tab.click("Close")
  mark(tab)
  tab.click("Build sheet")
  expect tab.is_visible("There's nothing to buy or alter.")
  tab.click("Close")
  tab.click("Apply: Gap wedge 50° in, 5-iron out")
  tab.click("Build sheet")
  expect tab.texts(css(".order td")) == ["Gap wedge", "Buy", "Gap wedge 50°, forged", "$160"]
  expect tab.texts(css(".order dd"))
    == ["$160", "33 yd before, 18 yd after", "15 yd before, 0 yd after"]
  expect tab.texts(css(".order p")) == ["Left at home: 5-iron 24° (cast cavity)"]
  expect tab.texts(css("dialog td:nth-child(9)"))
    == List<Text>.filled(10, "Keep $0") + ["Buy $160"] + List<Text>.filled(3, "Keep $0")
}

test "an alteration is given from the member's own build, and not from stock" {
  tab = open_tab("/")
  tab.click("Sand wedge")
  tab.type("Loft slider", "-4")
  mark(tab)
  tab.type("Loft slider", "4")
  tab.click("7-iron")
  tab.type("Shaft", "Steel 120 g, stiff")
  tab.type("Length slider", "2")
  tab.type("Weight slider", "2")
  tab.click("Driver")
  tab.type("Loft slider", "2")
  tab.click("Build sheet")
  expect tab.texts(css(".order .work:is(td)")) == [
    "Loft 10.5° to 11.5°",
    "Shaft Steel 105 g, regular to Steel 120 g, stiff; Length 37 in to 37½ in; Added weight 0 g to 2 g",
    "Loft 54° to 58°",
  ]
  expect tab.texts(css(".order td:last-child")) == ["$0", "$65", "$8"]
}

test "the sheet says when it's over the budget" {
  tab = open_marked()
  enter_budget(tab, "400")
  stiffen_irons(tab)
  tab.click("Build sheet")
  expect tab.texts(css(".order td:last-child")) == List.filled(7, "$60")
  expect tab.texts(css(".order .total dd, .order p")) == ["$420", "Over budget by $20"]
}

test "the order fits a phone" {
  tab = open_marked()
  stiffen_irons(tab)
  tab.resize(360, 800)
  tab.click("Build sheet")
  (order, sheet) = (tab.bounding_box(role(:table, "Jobs")), tab.bounding_box(css("dialog")))
  expect order.x + order.width < sheet.x + sheet.width
    and not tab.overflows_horizontally(css(".order .summary"))
}

import test_tabs { css, open_tab }
import ../helpers {
  at_home, choose, enter, enter_budget, jobs, mark, open_marked, start_ada, stiffen_irons, total,
  wedge_field, workbench_job,
}

with test_tabs

const gap_wedge = "Apply: Gap wedge 50° in, 5-iron out"

test "no price shows until the clubs are marked, and then all of them are kept" {
  tab = open_tab("/")
  expect not tab.screen().contains("$") and tab.count(css(".job")) == 0
  mark(tab)
  expect tab.texts(css(".bag .job")) == List.filled(14, "Keep")
  expect jobs(tab) == [] and total(tab) == "$0" and workbench_job(tab) == "Keep, $0"
  expect tab.is_focused("These are the member's clubs")
  tab.click("Undo")
  expect not tab.screen().contains("$")
}

test "before and after both follow the measurements and the ease, and outlast a reload" {
  tab = open_marked()
  tab.click(gap_wedge)
  expect jobs(tab) == ["Gap wedge: Buy $160"] and workbench_job(tab) == "Buy, $160"
  expect tab.texts(css(".bag .due")) == ["Buy $160"]
  expect tab.texts(css(".bill dd"))
    == ["$160", "33 yd before, 18 yd after", "15 yd before, 0 yd after"]
  enter(tab, wedge_field, "110")
  for _ in 0..2 {
    expect tab.texts(css(".bill dd"))
      == ["$160", "31 yd before, 18 yd after", "13 yd before, 0 yd after"]
    expect jobs(tab) == ["Gap wedge: Buy $160"]
    expect at_home(tab) == "Left at home: 5-iron 24° (cast cavity)"
    tab.reload()
  }

  tab.type("The member can ease off by", "25 yd")
  expect tab.texts(css(".bill dd"))[2] == "6 yd before, 0 yd after"
}

test "a bag with one club and a putter has no gap to compare" {
  tab = open_marked()
  tab.type("Club count", "Up to 2")
  expect tab.texts(css(".bill dd"))
    == ["$0", "33 yd before, none after", "15 yd before, 0 yd after"]
}

test "marking again replaces the own clubs, and is a step of its own for Undo" {
  tab = open_marked()
  tab.type("Loft slider", "1")
  mark(tab)
  tab.type("Loft slider", "0")
  for (button, shown) in [("Undo", "$0"), ("Undo", "$8"), ("Redo", "$0"), ("Redo", "$8")] {
    tab.click(button)
    expect total(tab) == shown
  }
}

test "the club table still shows every club when the price that it's sorted by goes" {
  tab = open_marked()
  tab.click(gap_wedge)
  for _ in 0..2 { tab.click("Job and price") }
  expect tab.texts(css(".bag .link"))[0] == "Gap wedge"
  for _ in 0..2 { tab.click("Undo") }
  expect tab.count(css(".bag .link")) == 14 and not tab.is_visible("Job and price")
}

test "changes by hand may go over the budget, and the page says by how much" {
  tab = open_marked()
  enter_budget(tab, "400")
  stiffen_irons(tab)
  expect jobs(tab).size == 7 and jobs(tab).all(job => job.ends_with(": Alter $60"))
  expect total(tab) == "$420" and tab.texts(css(".overrun")) == ["Over budget by $20"]
  enter_budget(tab, "420")
  expect tab.count(css(".overrun")) == 0
  tab.click("Undo")
  expect tab.value("Budget") == "400" and tab.is_visible("Over budget by $20")
}

test "own clubs and the budget belong to one member, and marking again keeps the budget" {
  tab = open_marked()
  enter_budget(tab, "200")
  tab.click(gap_wedge)
  mark(tab)
  expect jobs(tab) == [] and total(tab) == "$0" and at_home(tab) == ""
  expect tab.value("Budget") == "200"
  tab.click("Undo")
  expect total(tab) == "$160" and at_home(tab) == "Left at home: 5-iron 24° (cast cavity)"
  start_ada(tab)
  expect not tab.screen().contains("$") and not tab.is_visible("Budget")
  mark(tab)
  expect tab.value("Budget") == ""
  choose(tab, "Sample member")
  expect total(tab) == "$160" and tab.value("Budget") == "200"
}

import test_tabs { BrowserTab, css, open_tab }

with test_tabs

test "the page opens on the sample member's flights" {
  expect open_tab("/").count(css(".trace")) == 13
}

test "damaged storage gives the sample, and says so" {
  tab = open_tab("/")
  tab.store(:local, "fittings", `{"fittings":[],"open":0}`)
  tab.reload()
  expect tab.is_visible("The saved fittings couldn't be read, so this is the sample.")
  expect tab.count(css(".trace")) == 13
}

test "the whole page fits a phone and a tablet" {
  tab = open_tab("/")
  tab.resize(each(360, 820), 800)
  expect not tab.overflows_horizontally(css("html"))
  expect not tab.overflows_horizontally(css(".fairway"))
}

test "random use never breaks the page" {
  set_time_limit(120s)
  tab = open_tab("/")
  tab.run_random_steps(150)
  expect 2 <= tab.count(css(".place")) <= 14
}

type CarryField = measured | workbench | new_fitting

// Enters a carry for the stock 7-iron.
fn enter_carry(tab: BrowserTab, field: CarryField, typed: Str) {
  match field {
    :measured => tab.type("Measured carry of 7-iron 31°", typed)
    :workbench => tab.type("Yards hit with this build", typed)
    :new_fitting => {
      tab.click("New fitting")
      tab.type("Member's name", "Ada")
      tab.type("Carry of club 1", "225")
      tab.type("Carry of club 3", "118")
      tab.type("Carry of club 2", typed)
    }
  }

  tab.press("enter")
}

const typed_carries: List<(Text, Int?)> = [
  ("15", 15), ("350", 350), (" 160 ", 160), ("+0160", 160), ("１６０", 160), ("١٦٠", 160),
  ("14", none), ("351", none), ("-160", none), ("160.5", none), ("160,5", none), ("1 60", none),
  ("160 yd", none), ("99999999999999999999", none),
]

test "every field for a carry either takes what's typed, or says what to enter" {
  set_time_limit(120s)
  (typed, yards) = typed_carries[each(0..typed_carries.size)]
  tab = open_tab("/")
  enter_carry(tab, each(CarryField.measured, :workbench, :new_fitting), typed)
  expect tab.texts(css(".label.measured[data-stamp=iron_7] .yards")) == ["{yards else 150}"]
  expect tab.is_visible("Enter whole yards from 15 to 350.") == (yards is none)
}

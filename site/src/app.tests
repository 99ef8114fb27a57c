import test_tabs { css, open_tab }

with test_tabs

test "the page opens on the sample member's flights" {
  expect open_tab("/").count(css(".trace")) == 13
}

test "damaged storage gives the sample, and says so" {
  tab = open_tab("/")
  tab.store(:local, "fittings", `{"fittings":[],"open":0}`)
  tab.reload()
  expect tab.is_visible("The saved fittings couldn't be read, so this is the sample.")
  expect tab.count(css(".trace")) == 13
}

test "the whole page fits a phone and a tablet" {
  tab = open_tab("/")
  tab.resize(each(360, 820), 800)
  expect not tab.overflows_horizontally(css("html"))
  expect not tab.overflows_horizontally(css(".fairway"))
}

test "random use never breaks the page" {
  set_time_limit(120s)
  tab = open_tab("/")
  tab.run_random_steps(150)
  expect 2 <= tab.count(css(".place")) <= 14
}

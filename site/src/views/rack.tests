import test_tabs { css, open_tab }

with test_tabs

test "a club can be added only while there's a free place" {
  tab = open_tab("/")
  expect not tab.is_visible("Add a club")
  tab.click("Take out")
  expect tab.texts(css(".rack strong")) == ["13 of 14 clubs"]
  tab.click("Add a club")
  tab.click("Gap wedge 50°, forged")
  expect tab.texts(css(".place")).join(" ") == "Dr 3W 5W 4H 4i 5i 6i 8i 9i PW GW SW LW Pt"
  expect tab.texts(css(".workbench h2")) == ["Gap wedge"]
  expect not tab.is_visible("Add a club")
}

test "a lower count says what it took out, and a higher one leaves free places" {
  tab = open_tab("/")
  tab.type("Club count", "Up to 13")
  expect tab.is_visible("Taken out to leave 13 clubs: 5-iron.")
  tab.type("Club count", "Up to 7")
  expect tab.count(css(".place")) == 7 and tab.count(css(".trace")) == 6
  tab.type("Club count", "Up to 10")
  expect tab.texts(css(".rack strong")) == ["7 of 10 clubs"] and tab.count(css(".place.free")) == 3
}

test "the putter stays when everything else has been taken out" {
  tab = open_tab("/")
  for _ in 0..13 { tab.click("Take out") }
  expect tab.texts(css(".workbench h2")) == ["Putter"] and not tab.is_visible("Take out")
  expect tab.texts(css(".scoreboard dd")) == ["None", "0 yd", "0 pairs"]
}

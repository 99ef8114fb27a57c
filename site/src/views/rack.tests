import test_tabs { BrowserTab, css, open_tab }
import ../helpers { lock, miss_save, open_apart, padlocks, saved_text, unlock }

with test_tabs

fn marks(tab: BrowserTab) -> Text { tab.texts(css(".place:not(.free)")).join(" ") }

test "a club can be added only while there's a free place" {
  tab = open_tab("/")
  expect not tab.is_visible("Add a club")
  tab.click("Take out")
  expect tab.texts(css(".rack strong")) == ["13 of 14 clubs"]
  tab.click("Add a club")
  tab.click("Gap wedge 50°, forged")
  expect tab.texts(css(".place")).join(" ") == "Dr 3W 5W 4H 4i 5i 6i 8i 9i PW GW SW LW Pt"
  expect tab.texts(css(".workbench h2")) == ["Gap wedge"]
  expect not tab.is_visible("Add a club")
}

test "a lower count says what it took out, and a higher one leaves free places" {
  tab = open_tab("/")
  tab.type("Club count", "Up to 13")
  expect tab.is_visible("Taken out to leave 13 clubs: 5-iron.")
  tab.type("Club count", "Up to 7")
  expect tab.count(css(".place")) == 7 and tab.count(css(".trace")) == 6
  tab.type("Club count", "Up to 10")
  expect tab.texts(css(".rack strong")) == ["7 of 10 clubs"] and tab.count(css(".place.free")) == 3
}

test "the putter stays when everything else has been taken out" {
  tab = open_tab("/")
  for _ in 0..13 { tab.click("Take out") }
  expect tab.texts(css(".workbench h2")) == ["Putter"] and not tab.is_visible("Take out")
  expect tab.texts(css(".scoreboard dd")) == ["None", "0 yd", "0 pairs"]
}

test "a lower count takes out other clubs in place of a locked one" {
  tab = open_tab("/")
  lock(tab, "7-iron")
  tab.type("Club count", "Up to 12")
  expect tab.is_visible("Taken out to leave 12 clubs: 5-iron, 8-iron.")
  expect marks(tab) == "Dr 3W 5W 4H 4i 6i 7i 9i PW SW LW Pt" and padlocks(tab) == "7i"
  expect tab.texts(css(".carry .verdict")) == ["150 yd measured"]
}

test "the club that's kept beside a locked one is spaced from it" {
  tab = open_tab("/")
  lock(tab, "Driver")
  tab.type("Club count", "Up to 3")
  expect marks(tab) == "Dr LW Pt"
}

test "a count with no room for the locked clubs and the putter is refused" {
  tab = open_tab("/")
  for club in ["Driver", "7-iron", "6-iron"] { lock(tab, club) }
  saved = saved_text(tab)
  for (count, excess) in [(2, 2), (3, 1)] {
    tab.type("Club count", "Up to {count}")
    expect tab.is_visible(
      "A count of {count} has no room for 3 locked clubs and the putter. Unlock {excess} first."
    )
    expect tab.value("Club count") == "14" and saved_text(tab) == saved
  }

  tab.type("Club count", "Up to 4")
  expect marks(tab) == "Dr 6i 7i Pt"
  unlock(tab, "6-iron")
  tab.type("Club count", "Up to 3")
  expect marks(tab) == "Dr 7i Pt" and padlocks(tab) == "Dr 7i"
}

test "a count spares the clubs that another tab has locked, even if this one missed that" {
  (tab, other) = (open_tab("/"), open_apart())
  for club in ["5-iron", "7-iron"] { lock(other, club) }
  miss_save(tab, other)
  (count, left) = each((3, "5i 7i Pt"), (2, marks(other)))
  tab.type("Club count", "Up to {count}")
  expect marks(tab) == left and padlocks(tab) == "5i 7i"
  expect tab.has_text(css(".toasts"), "Unlock 1 first.") == (count == 2)
}

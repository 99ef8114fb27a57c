// Locking a club, and how long the lock lasts.
import test_tabs { css, open_blank_tab, open_tab }
import ./helpers {
  choose, club_count, lock, mark, miss_save, open_apart, open_marked, padlocks, start_ada,
  stiffen_irons, unlock,
}

with test_tabs

const checkbox = "Lock this club"

test "the checkbox follows the workbench's club, and the putter has none" {
  tab = open_tab("/")
  expect padlocks(tab) == "" and not tab.is_checked(checkbox)
  lock(tab, "5-iron")
  expect padlocks(tab) == "5i" and tab.is_checked(checkbox)
  expect tab.attribute(css(".place:has(.padlock)"), "aria-label") == "5-iron, locked"
  tab.click("6-iron")
  expect not tab.is_checked(checkbox)
  tab.click("Putter")
  expect not tab.is_visible(checkbox)
  unlock(tab, "5-iron")
  expect padlocks(tab) == "" and not tab.is_checked(checkbox)
}

test "a locked club can be changed and taken out by hand, and is added again unlocked" {
  tab = open_tab("/")
  lock(tab, "7-iron")
  tab.type("Loft slider", "-2")
  expect tab.texts(css(".reading"))[0] == "30° 1° strong" and padlocks(tab) == "7i"
  tab.type("Head", "7-iron 34°, forged")
  expect tab.value("Head") == "forged_7" and padlocks(tab) == "7i"
  tab.click("Take out")
  expect club_count(tab) == 13 and padlocks(tab) == ""
  tab.click("Undo")
  expect tab.value("Head") == "forged_7" and padlocks(tab) == "7i"
  tab.click("Take out")
  tab.click("Add a club")
  tab.click(css("[role=menuitem]", text: "7-iron 31°, cast cavity"))
  expect tab.value("Head") == "cavity_7" and padlocks(tab) == "" and not tab.is_checked(checkbox)
}

test "a head of another name ends the lock, and doesn't inherit it" {
  tab = open_tab("/")
  lock(tab, "7-iron")
  for head in ["7-wood 21°, bonded", "7-iron 31°, cast cavity"] {
    tab.type("Head", head)
    expect padlocks(tab) == "" and not tab.is_checked(checkbox)
  }
}

test "Match all rebuilds a locked iron, which stays locked" {
  tab = open_tab("/")
  lock(tab, "5-iron")
  tab.click("7-iron")
  stiffen_irons(tab)
  tab.click("5-iron, locked")
  expect tab.value("Shaft") == "steel_120"
}

test "a lock can be undone, is saved, and belongs to one member" {
  tab = open_tab("/")
  lock(tab, "5-iron")
  tab.click("Undo")
  expect padlocks(tab) == "" and not tab.is_checked(checkbox)
  tab.click("Redo")
  expect padlocks(tab) == "5i" and tab.is_checked(checkbox)
  tab.reload()
  expect padlocks(tab) == "5i"
  start_ada(tab)
  expect padlocks(tab) == ""
  choose(tab, "Sample member")
  expect padlocks(tab) == "5i"
}

test "the keys for Undo work from the checkbox, a tick at a time" {
  tab = open_tab("/")
  for _ in 0..2 { tab.click(checkbox) }
  expect tab.is_focused(checkbox)
  for shown in ["7i", ""] {
    tab.press("ctrl+z")
    expect padlocks(tab) == shown
  }
}

test "a lock changes no estimate or price, isn't on the build sheet, and outlasts marking" {
  (tab, plain) = (open_marked(), open_apart())
  mark(plain)
  lock(tab, "7-iron")
  for it in [tab, plain] {
    stiffen_irons(it)
    it.click("Build sheet")
  }

  for part in [".fairway", ".bill", ".bag", "dialog[open]"] {
    expect tab.count(css(part)) == 1 and tab.texts(css(part)) == plain.texts(css(part))
  }

  tab.click("Close")
  mark(tab)
  expect padlocks(tab) == "7i"
}

test "two tabs keep each other's locks, even if one missed the other's save" {
  (tab, other) = (open_tab("/"), open_apart())
  lock(other, "5-iron")
  miss_save(tab, other)
  lock(tab, "Driver")
  expect padlocks(tab) == "Dr 5i"
}

test "a padlock shows inside its club's place, on a phone too" {
  tab = open_blank_tab()
  tab.add_touch_screen()
  tab.visit("/")
  lock(tab, "Pitching wedge")
  tab.resize(each(320, 1280), 800)
  (padlock, place) =
    (tab.bounding_box(css(".padlock svg")), tab.bounding_box("Pitching wedge, locked"))
  expect tab.is_visible(css(".padlock svg")) and padlock.width >= 10.0
  expect place.x < padlock.x and padlock.x + padlock.width < place.x + place.width
  expect place.y < padlock.y and padlock.y + padlock.height < place.y + place.height
  expect not tab.overflows_horizontally(css("html"))
}

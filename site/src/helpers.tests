// Steps and questions that the tests of Undo and of saving share.
import test_tabs { BrowserTab, css }

pub fn start(tab: BrowserTab, member: Str, carries: [Int]) {
  tab.click("New fitting")
  tab.type("Member's name", member)
  for i, yards in carries { tab.type("Carry of club {i + 1}", "{yards}") }
  tab.click("Draw the flights")
}

pub fn start_ada(tab: BrowserTab) { start(tab, "Ada", [200, 130, 100]) }
pub fn start_bo(tab: BrowserTab) { start(tab, "Bo", [250, 160, 125]) }

pub fn shown_member(tab: BrowserTab) -> Text { tab.texts(css(".member")).join("") }
pub fn club_count(tab: BrowserTab) -> Int { tab.count(css(".place:not(.free)")) }

pub fn choose(tab: BrowserTab, item: Str) {
  tab.click("Member: {shown_member(tab)}")
  tab.click(item)
}

pub fn delete_shown(tab: BrowserTab) {
  shown = shown_member(tab)
  choose(tab, "Delete this fitting")
  expect tab.is_visible("Delete the fitting for {shown}?")
  tab.click("Delete")
}

// Returns the members in the menu, with the open one in brackets.
pub fn members(tab: BrowserTab) -> Text {
  shown = shown_member(tab)
  tab.click("Member: {shown}")
  names = tab.texts(css("[role=menuitemradio]"))
  tab.press("escape")
  names.map(name => if name == shown { "[{name}]" } else { name }).join(", ")
}

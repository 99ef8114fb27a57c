// Steps and questions that several files of page tests share.
import json
import test_tabs { BrowserTab, css, open_tab }
import ./rules/book { Book }
import ./rules/fitting { Fitting }

// Only a real browser has these events in their real order. Asking for a layout moves a test there.
pub fn open_in_chromium() -> BrowserTab {
  tab = open_tab("/")
  _ = tab.bounding_box(css("h1"))
  tab
}

// Fills in the New fitting form. `heads` take the places of its clubs, from the first on.
pub fn fill_in(tab: BrowserTab, member: Str, yards: [Int], heads: [Str] = []) {
  tab.click("New fitting")
  tab.type("Member's name", member)
  for i, head in heads { tab.type("Club {i + 1}", head) }
  for i, carry in yards { tab.type("Carry of club {i + 1}", "{carry}") }
}

pub fn start(tab: BrowserTab, member: Str, yards: [Int], heads: [Str] = []) {
  fill_in(tab, member, yards, heads: heads)
  tab.click("Draw the flights")
}

pub fn start_ada(tab: BrowserTab) { start(tab, "Ada", [200, 130, 100]) }
pub fn start_bo(tab: BrowserTab) { start(tab, "Bo", [250, 160, 125]) }

pub fn shown_member(tab: BrowserTab) -> Text { tab.texts(css(".member")).join("") }
pub fn club_count(tab: BrowserTab) -> Int { tab.count(css(".place:not(.free)")) }

pub fn choose(tab: BrowserTab, item: Str) {
  tab.click("Member: {shown_member(tab)}")
  tab.click(item)
}

pub fn delete_shown(tab: BrowserTab) {
  shown = shown_member(tab)
  choose(tab, "Delete this fitting")
  expect tab.is_visible("Delete the fitting for {shown}?")
  tab.click("Delete")
}

// Returns the members in the menu, with the open one in brackets.
pub fn members(tab: BrowserTab) -> Text {
  shown = shown_member(tab)
  tab.click("Member: {shown}")
  names = tab.texts(css("[role=menuitemradio]"))
  tab.press("escape")
  names.map(name => if name == shown { "[{name}]" } else { name }).join(", ")
}

pub fn saved_text(tab: BrowserTab) -> Text {
  tab.stored(:local, "fittings") else panic("nothing is saved")
}

pub fn saved_book(tab: BrowserTab) -> Book { json.decode<Book>(saved_text(tab)) }

// The page hears this as another tab's save.
pub fn load(tab: BrowserTab, book: Book) { tab.store(:local, "fittings", json.encode(book)) }

pub fn open_with(fitting: Fitting) -> BrowserTab {
  tab = open_tab("/")
  load(tab, Book(fitting))
  tab
}

pub fn reload_with(tab: BrowserTab, text: Str) {
  tab.store(:local, "fittings", text)
  tab.reload()
}

// This tab has its own storage, so no other hears of its saves.
pub fn open_apart() -> BrowserTab { open_tab("/", browser: "other") }

// Puts what a tab from `open_apart` has saved into this one's storage, without telling the page.
pub fn miss_save(tab: BrowserTab, other: BrowserTab) {
  tab.store(:local, "fittings", saved_text(other), is_heard: false)
}

pub const driver_field = "Measured carry of Driver 10.5°"
pub const iron_field = "Measured carry of 7-iron 31°"
pub const wedge_field = "Measured carry of Pitching wedge 44°"
pub const record_field = "Yards hit with this build"

pub fn enter(tab: BrowserTab, field: Str, typed: Str) {
  tab.type(field, typed)
  tab.press("enter")
}

// Records a carry for the club on the workbench.
pub fn record(tab: BrowserTab, yards: Int) { enter(tab, record_field, "{yards}") }

// These read the fairway's labels from the tee outward, as in "PW 118, 7i 150, Dr 225".
pub fn carries(tab: BrowserTab) -> Text { labels(tab, ".label") }
pub fn measured_carries(tab: BrowserTab) -> Text { labels(tab, ".label.measured") }

fn labels(tab: BrowserTab, selector: Str) -> Text {
  tab.texts(css("{selector} text")).chunks(2).map(label => label.join(" ")).join(", ")
}

// Each of these reads one part of every card.
pub fn headlines(tab: BrowserTab) -> List<Text> { tab.texts(css(".suggestions h3")) }
pub fn descriptions(tab: BrowserTab) -> List<Text> { tab.texts(css(".suggestions li small")) }
pub fn outcomes(tab: BrowserTab) -> List<Text> { tab.texts(css(".outcome")) }

// Returns each card's headline and charge, so the fitting has to have prices.
pub fn priced_cards(tab: BrowserTab) -> List<Text> {
  (named, charges) = (headlines(tab), tab.texts(css(".charge")))
  List.filled_by(named.size, i => "{named[i]}: {charges[i]}")
}

// Returns what the page says when it has no card.
pub fn no_card_message(tab: BrowserTab) -> Text { tab.texts(css(".nothing")).join("") }

pub fn mark(tab: BrowserTab) { tab.click("These are the member's clubs") }

pub fn open_marked() -> BrowserTab {
  tab = open_tab("/")
  mark(tab)
  tab
}

pub fn enter_budget(tab: BrowserTab, typed: Str) { enter(tab, "Budget", typed) }

// This is $420 of work on the sample's own clubs.
pub fn stiffen_irons(tab: BrowserTab) {
  tab.type("Shaft", "Steel 120 g, stiff")
  tab.click("Match all irons to this shaft and length")
}

pub fn total(tab: BrowserTab) -> Text { tab.texts(css(".bill .total strong")).join("") }
pub fn at_home(tab: BrowserTab) -> Text { tab.texts(css(".bill .at-home")).join("") }
pub fn workbench_job(tab: BrowserTab) -> Text { tab.texts(css(".workbench .job")).join("") }

// Returns the club table's jobs and prices, apart from those that are Keep at $0.
pub fn jobs(tab: BrowserTab) -> List<Text> {
  (clubs, prices) = (tab.texts(css(".bag .link")), tab.texts(css(".bag .price")))
  kinds = tab.texts(css(".bag .job"))
  rows = List.filled_by(clubs.size, i => "{clubs[i]}: {kinds[i]} {prices[i]}")
  rows.filter(row => not row.ends_with("Keep $0"))
}

pub fn lock(tab: BrowserTab, club: Str) {
  tab.click(club)
  tab.click("Lock this club")
}

pub fn unlock(tab: BrowserTab, club: Str) { lock(tab, "{club}, locked") }

// Returns the marks of the places that show a padlock.
pub fn padlocks(tab: BrowserTab) -> Text { tab.texts(css(".place:has(.padlock)")).join(" ") }

import test_tabs { BrowserTab, css, open_tab }
import ../helpers {
  at_home, carries, descriptions, driver_field, enter_budget, headlines, jobs, lock, mark,
  miss_save, no_card_message, open_apart, open_marked, outcomes, padlocks, priced_cards, record,
  saved_text, stiffen_irons, total, unlock, wedge_field,
}
import ../rules/bag { Bag }

with test_tabs

const best = "Apply: Gap wedge 50° in, 5-iron out"
const blame = "No swap within the budget was found. Changing a length, shaft or weight by hand may still narrow this gap."
const lock_note = "Locked clubs are left alone."

const first_cards: List<Text> = [
  "Gap wedge 50° in, 5-iron out: +$160",
  "Gap wedge 50° in, 4-iron out: +$160",
  "Sand wedge from 56° to 54°: +$8",
]

// The member has this gap wedge in place of the 5-iron, and it's on the workbench.
fn open_with_gap_wedge(degrees: Int) -> BrowserTab {
  tab = open_tab("/")
  tab.click("5-iron")
  tab.type("Head", "Gap wedge {degrees}°, forged")
  tab
}

// What the cards say, and what Apply does.

test "the best swap does just what its card says" {
  tab = open_tab("/")
  expect tab.texts(css(".diagnosis"))
    == ["No club lands between 85 and 118 yards, which leaves 85 to 100 uncovered."]
  expect descriptions(tab)[0] == "Forged. Carries about 101 yd."
  expect outcomes(tab)[0] == "Gap 33 → 17 yd"
  tab.double_click(best)
  expect carries(tab)
    == "LW 74, SW 85, GW 101, PW 118, 9i 130, 8i 140, 7i 150, 6i 160, 4i 173, "
      + "4H 183, 5W 201, 3W 207, Dr 225"
  expect tab.texts(css(".scoreboard dd")) == ["18 yd", "0 yd", "1 pair"]
  expect tab.texts(css(".rack strong")) == ["14 of 14 clubs"]
}

test "a suggested bend stops at the head's limit" {
  tab = open_tab("/")
  tab.click("Apply: Sand wedge from 56° to 54°")
  expect tab.value("Loft slider") == "-4"
  expect not tab.has_text(css(".suggestions"), "Sand wedge from")
}

test "pointing at a swap previews it without making it" {
  tab = open_tab("/")
  tab.hover(best)
  expect tab.texts(css(".preview text")) == ["GW 101"]
  expect tab.attribute(css(".trace.leaving"), "data-stamp") == "iron_5"
  tab.hover(css("h1"))
  expect tab.count(css(".preview")) == 0 and tab.is_visible("5-iron")
}

test "another gap can be picked, and the widest comes back after a swap" {
  tab = open_tab("/")
  expect tab.texts(css("[role=tab]"))
    == ["SW to PW · 33 yd", "4H to 5W · 18 yd", "3W to Dr · 18 yd", "PW to 9i · 12 yd"]
  tab.click("4H to 5W · 18 yd")
  expect tab.texts(css(".diagnosis"))
    == ["No club lands between 183 and 201 yards, but an easier swing covers all of it."]
  tab.click(css(".suggestions .primary"))
  expect tab.is_visible("Close the widest gap") and tab.is_visible("7-wood")
}

test "after a swap by keyboard, the focus stays among the suggestions" {
  tab = open_tab("/")
  tab.press_in(best, "enter")
  expect tab.is_visible("Gap wedge") and tab.count(css(".suggestions:focus-within")) == 1
}

// Prices and the budget.

test "each card has its price, and a budget passes over those that it can't meet" {
  tab = open_marked()
  expect priced_cards(tab) == first_cards
  enter_budget(tab, "160")
  expect priced_cards(tab) == first_cards
  enter_budget(tab, "159")
  expect priced_cards(tab).has(first_cards[2])
    and not tab.has_text(css(".suggestions"), "Gap wedge")
  enter_budget(tab, "7")
  expect priced_cards(tab) == [] and no_card_message(tab) == blame
  enter_budget(tab, "")
  expect priced_cards(tab) == first_cards
}

test "over the budget no card raises the total, and a card counts the work that it saves" {
  tab = open_marked()
  enter_budget(tab, "400")
  stiffen_irons(tab)
  expect priced_cards(tab) == [] and tab.is_visible(blame)
  enter_budget(tab, "520")
  expect priced_cards(tab).has("Gap wedge 50° in, 5-iron out: +$100")
  tab.click(best)
  expect total(tab) == "$520" and tab.count(css(".overrun")) == 0
}

test "a new head isn't offered for one yard, and the budget isn't blamed for that" {
  tab = open_tab("/")
  tab.click("3W to Dr · 18 yd")
  expect headlines(tab) == ["3-wood with a new 15° head"]
  expect outcomes(tab) == ["Gap 18 → 17 yd"]
  mark(tab)
  enter_budget(tab, each("", "0", "9999"))
  expect priced_cards(tab) == [] and no_card_message(tab).contains("gains under 3 yards")
  expect not tab.is_visible(blame)
}

// Locks.

test "the next best swaps take the places of those that would take out a locked club" {
  tab = open_tab("/")
  lock(tab, "5-iron")
  expect headlines(tab) == [
    "Gap wedge 50° in, 4-iron out",
    "Gap wedge 50° in, 6-iron out",
    "Sand wedge from 56° to 54°",
  ]
  expect not tab.has_text(css(".suggestions"), lock_note)
  lock(tab, "4-iron")
  expect headlines(tab)[..2] == ["Gap wedge 50° in, 6-iron out", "Gap wedge 50° in, 8-iron out"]
  for club in ["5-iron", "4-iron"] { unlock(tab, club) }
  expect headlines(tab)[0] == "Gap wedge 50° in, 5-iron out"
}

test "a locked club isn't bent, and the next best bend keeps to the budget" {
  tab = open_tab("/")
  lock(tab, "Sand wedge")
  expect headlines(tab)[2] == "Pitching wedge from 44° to 45°"
  expect outcomes(tab)[2] == "Gap 33 → 30 yd"
  mark(tab)
  enter_budget(tab, "100")
  expect priced_cards(tab) == ["Pitching wedge from 44° to 45°: +$8"]
  lock(tab, "Pitching wedge")
  expect priced_cards(tab) == [] and no_card_message(tab) == "{blame} {lock_note}"
}

test "a locked club gets no new head, and the message says that it's left alone" {
  tab = open_tab("/")
  lock(tab, "3-wood")
  tab.click("3W to Dr · 18 yd")
  expect headlines(tab) == [] and no_card_message(tab).ends_with("shortest shot. {lock_note}")
}

test "an own wedge that's locked is neither bent nor replaced" {
  tab = open_with_gap_wedge(52)
  mark(tab)
  lock(tab, "Gap wedge")
  expect priced_cards(tab)
    == ["Pitching wedge with a new 46° head: +$140", "Pitching wedge from 44° to 45°: +$8"]
  expect outcomes(tab) == ["Gap 22 → 18 yd", "Gap 22 → 19 yd"]
}

// Heads that were left at home.

test "a club that a lower count left at home comes back at no charge" {
  tab = open_marked()
  enter_budget(tab, "0")
  tab.type("Club count", "Up to 12")
  expect at_home(tab) == "Left at home: 5-iron 24° (cast cavity), 7-iron 31° (cast cavity)"
  expect total(tab) == "$0"
  tab.type("Club count", "Up to 14")
  tab.click("8i to 6i · 20 yd")
  expect priced_cards(tab)[0] == "7-iron 31° in a free place: No charge"
}

test "a card that brings back an own head says so, and takes a bought one off the total" {
  tab = open_tab("/")
  tab.click("Sand wedge")
  tab.type("Head", "Sand wedge 54°, forged")
  tab.type("Loft slider", "-2")
  tab.type("Weight slider", "2")
  mark(tab)
  tab.type("Head", "Sand wedge 56°, forged")

  // The total is over this budget, and still will be, but the swap doesn't raise it.
  enter_budget(tab, "0")
  headline = "Sand wedge with the member's own 54° head"
  expect priced_cards(tab)[1] == "{headline}: −$152"
  expect descriptions(tab)[1]
    .starts_with("Forged, 2° strong, +2 g. The member's own, from 53° to 52°.")
  tab.click("Apply: {headline}")
  expect total(tab) == "$8" and jobs(tab) == ["Sand wedge: Alter $8"]
}

test "a head at home is offered, though the bought one bends to its loft" {
  tab = open_marked()
  tab.click(best)
  tab.click("Sand wedge")
  tab.type("Head", "Sand wedge 54°, forged")
  expect total(tab) == "$320"
  tab.click("LW to SW · 16 yd")
  headline = "Sand wedge with the member's own 56° head"
  expect priced_cards(tab) == ["Sand wedge from 54° to 54.5°: No charge", "{headline}: −$152"]
  expect outcomes(tab)[1] == "Gap 16 → 15 yd"
  expect descriptions(tab)[1].contains("The member's own, from 56° to 55.5°.")
  tab.click("Apply: {headline}")
  expect jobs(tab) == ["Gap wedge: Buy $160", "Sand wedge: Alter $8"]
}

test "an own wedge at home comes back unbent when the budget doesn't run to a bend" {
  tab = open_with_gap_wedge(52)
  mark(tab)
  tab.click("Take out")
  enter_budget(tab, "7")
  expect priced_cards(tab)
    == ["Gap wedge 52° in a free place: No charge", "Gap wedge 52° in, 8-iron out: No charge"]
  expect descriptions(tab) == List.filled(2, "Forged. The member's own. Carries about 96 yd.")
  expect outcomes(tab) == List.filled(2, "Gap 33 → 22 yd")
}

// A bend in place of a purchase.

test "a measured build or a bend is offered before a new head of the same loft" {
  tab = open_tab("/")
  tab.click(best)
  tab.click("8-iron")
  tab.type("Length slider", "5")
  tab.click("Match all irons to this shaft and length")
  expect headlines(tab)[..2]
    == ["Pitching wedge back to its measured build", "Pitching wedge from 44° to 45°"]
  expect not tab.is_visible("Forged, 0.5° weak. Carries about 105 yd.")
}

test "an own wedge in the bag is bent, where a new head would do no better" {
  tab = open_with_gap_wedge(52)
  expect headlines(tab)[0] == "Gap wedge with a new 50° head"
  expect outcomes(tab)[0] == "Gap 22 → 18 yd"
  mark(tab)
  expect priced_cards(tab)
    == ["Gap wedge from 52° to 50°: +$8", "Pitching wedge with a new 46° head: +$140"]
  expect outcomes(tab)[0] == "Gap 22 → 17 yd"
}

test "an own wedge at home is brought back and bent, where a new head would do no better" {
  degrees = each(52, 48)
  tab = open_with_gap_wedge(degrees)
  mark(tab)
  tab.click("Take out")
  for budget in ["", "500"] {
    enter_budget(tab, budget)
    expect priced_cards(tab) == [
      "Gap wedge 50° in a free place: +$8",
      "Gap wedge 50° in, 8-iron out: +$8",
      "Sand wedge from 56° to 54°: +$8",
    ]
    expect outcomes(tab)[0] == "Gap 33 → 17 yd"
    expect descriptions(tab)[0]
      .ends_with("The member's own, from {degrees}° to 50°. Carries about 101 yd.")
  }

  tab.click("Apply: Gap wedge 50° in a free place")
  expect jobs(tab) == ["Gap wedge: Alter $8"]
}

test "an own wedge is offered, bent, in place of a bought one that's in the bag" {
  tab = open_with_gap_wedge(52)
  mark(tab)
  tab.type("Head", "Gap wedge 48°, forged")
  expect total(tab) == "$160"
  expect priced_cards(tab)
    == ["Sand wedge from 56° to 54°: +$8", "Gap wedge with the member's own 52° head: −$152"]
  expect outcomes(tab) == ["Gap 21 → 16 yd", "Gap 21 → 17 yd"]
  expect descriptions(tab)[1].contains("The member's own, from 52° to 50°.")
}

test "a new head that the member has hit is still offered" {
  tab = open_with_gap_wedge(52)
  mark(tab)
  tab.type("Head", "Gap wedge 50°, forged")
  record(tab, 101)
  tab.click("Take out")
  expect priced_cards(tab)[0] == "Gap wedge 50° in a free place: +$160"
  expect descriptions(tab)[0] == "Forged. Measured at 101 yd."
}

// What the page says when there's no card.

test "the page says when no swap helps, and when there's no gap" {
  tab = open_tab("/")
  tab.type("Club count", "Up to 3")
  expect no_card_message(tab).contains("No single swap")
  tab.type("Club count", "Up to 2")
  expect no_card_message(tab).contains("There's no gap")
}

// The search tries only some changes, so it can't know that none would help.
test "whenever a gap has no card, the page says only that no swap was found" {
  tab = open_tab("/")
  tab.click(each("3-wood", "4-hybrid", "8-iron"))
  tab.click("Take out")
  budget = each(none, some("0"), some("100"))
  if budget is some(dollars) {
    mark(tab)
    enter_budget(tab, dollars)
  }

  for gap in tab.texts(css("[role=tab]")) {
    tab.click(gap)
    said = no_card_message(tab).cut('.').0
    expect headlines(tab).is_empty() == (said.contains(" swap ") and said.contains(" was found"))
  }
}

test "the message that there's no gap mentions locks only while there's one" {
  tab = open_tab("/")
  tab.type("Club count", "Up to 2")
  expect no_card_message(tab).ends_with("different distances.")
  tab.click("Lock this club")
  expect no_card_message(tab).ends_with("different distances. {lock_note}")
}

test "the budget isn't blamed when it's only a locked club that could be swapped" {
  tab = open_marked()
  enter_budget(tab, "0")
  expect no_card_message(tab) == blame
  for club in Bag.standard().in_order()[..13] { lock(tab, club.stamp().title) }
  expect no_card_message(tab).starts_with("No single swap")
    and no_card_message(tab).ends_with(lock_note)
}

test "the budget's message leaves open that a change by hand may narrow the gap" {
  tab = open_tab("/")
  tab.click("3-wood")
  tab.click("Take out")
  mark(tab)
  enter_budget(tab, "100")
  tab.click("5W to Dr · 24 yd")
  expect priced_cards(tab) == [] and no_card_message(tab) == blame
  lock(tab, "Lob wedge")
  expect no_card_message(tab) == "{blame} {lock_note}"
  tab.click("5-wood")
  tab.type("Length slider", "4")
  expect total(tab) == "$15" and tab.is_visible("5W to Dr · 20 yd")
}

// Cards that have gone out of date.

test "a click that also enters a measurement doesn't apply the swap that takes its card's place" {
  tab = open_tab("/")
  tab.type(driver_field, "250")
  tab.hover(best)
  tab.pointer_down()
  expect headlines(tab)[0] == "Gap wedge 50° in, 4-iron out"
  tab.pointer_up()
  expect tab.is_visible("4-iron") and tab.value(driver_field) == "250"
}

// A carry that's entered while a button is down, by the press itself or in another tab, reorders
// the cards. A change to the bag then has to be the one that a plain click on that card makes.
test "Apply makes the swap on the card that was pressed, or none" {
  set_time_limit(120s)
  (field, yards) =
    each((driver_field, "250"), (driver_field, "190"), (wedge_field, "125"), (wedge_field, "95"))

  (tab, other) = (open_tab("/"), open_tab("/"))
  pressed = "Apply: {headlines(tab)[each(0..3)]}"
  typist = if each(true, false) { tab } else { other }
  typist.type(field, yards)
  tab.hover(pressed)
  tab.pointer_down()
  other.press("enter")
  untouched = tab.texts(css(".bag td:first-child"))
  tab.pointer_up()
  after = tab.texts(css(".bag td:first-child"))
  if after != untouched {
    tab.click("Undo")
    tab.click(pressed)
    expect tab.texts(css(".bag td:first-child")) == after
  }

  expect tab.value(field) == yards
}

test "a card does nothing in a tab that missed a change to the prices" {
  other = open_apart()
  mark(other)
  tab = open_tab("/")
  match each("own clubs", "budget", "charge") {
    "budget" => {
      mark(tab)
      enter_budget(other, "159")
    }
    "charge" => {
      mark(tab)
      other.click("5-iron")
      other.type("Weight slider", "1")
      mark(other)
      other.type("Weight slider", "0")
    }
    else => {}
  }

  miss_save(tab, other)
  tab.click(best)
  tab.reload()
  expect total(tab) == total(other) and tab.is_visible("5-iron")
}

test "a card does nothing in a tab that missed the locking of its club" {
  (club, padlock, card) =
    each(("5-iron", "5i", best), ("Sand wedge", "SW", "Apply: Sand wedge from 56° to 54°"))
  (tab, other) = (open_tab("/"), open_apart())
  lock(other, club)
  miss_save(tab, other)
  tab.click(card)
  expect saved_text(tab) == saved_text(other)
  expect padlocks(tab) == padlock and headlines(tab) == headlines(other)
}

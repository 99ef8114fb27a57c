import random
import test_tabs { css, open_tab }
import ./helpers {
  descriptions, enter_budget, mark, open_marked, open_with, outcomes, priced_cards, start_ada,
  stiffen_irons,
}
import ./rules/fitting { Fitting }
import ./rules/gaps { Ease }
import ./rules/measurements { Shot, Yards }
import ./rules/sample

with test_tabs

test "the page opens on the sample member's flights" {
  expect open_tab("/").count(css(".trace")) == 13
}

test "README.md's example runs as shown, from a new fitting to its build sheet" {
  tab = open_tab("/")
  start_ada(tab)
  mark(tab)
  enter_budget(tab, "200")
  expect tab.texts(css(".diagnosis"))
    == ["No club lands between 71 and 100 yards, which leaves 71 to 82 uncovered."]
  expect priced_cards(tab)[0] == "Gap wedge 50° in, 5-iron out: +$160"
  expect descriptions(tab)[0] == "Forged. Carries about 85 yd."
  expect outcomes(tab)[0] == "Gap 29 → 15 yd"
  tab.hover("Apply: Gap wedge 50° in, 5-iron out")
  expect tab.texts(css(".preview text")) == ["GW 85"]
  tab.click("Apply: Gap wedge 50° in, 5-iron out")
  tab.click("Build sheet")
  expect tab.texts(css(".order td")) == ["Gap wedge", "Buy", "Gap wedge 50°, forged", "$160"]
  expect tab.texts(css(".order dd"))
    == ["$160", "29 yd before, 17 yd after", "11 yd before, 0 yd after"]
  expect tab.texts(css(".order p")) == ["Left at home: 5-iron 24° (cast cavity)"]
}

test "the whole page fits a phone and a tablet" {
  tab = open_tab("/")
  tab.resize(each(360, 820), 800)
  expect not tab.overflows_horizontally(css("html"))
  expect not tab.overflows_horizontally(css(".fairway"))
}

test "a priced page fits a phone and a tablet, with every price in view" {
  set_time_limit(120s)
  tab = open_marked()
  stiffen_irons(tab)
  tab.type("Head", "7-wood 21°, bonded")
  enter_budget(tab, "400")
  width = each(360, 820, 1130)
  tab.resize(width, 800)
  for part in ["html", ".fairway", ".bill", ".workbench"] {
    expect not tab.overflows_horizontally(css(part))
  }

  (price, bag) =
    (tab.bounding_box(css(".bag tr:first-child .price")), tab.bounding_box(css(".bag")))
  expect price.x + price.width < bag.x + bag.width
}

test "random use never breaks the page" {
  set_time_limit(120s)
  tab = open_tab("/")
  tab.run_random_steps(150)
  expect 2 <= tab.count(css(".place")) <= 14
}

test "random use never breaks a priced page" {
  set_time_limit(120s)
  tab = open_marked()
  enter_budget(tab, "200")
  tab.run_random_steps(100)
  expect 2 <= tab.count(css(".place")) <= 14
}

// Every club is measured, so that the test knows each carry. They're in steps of three yards, so
// that ties come up often.
fn draw_fitting(seed: Int) -> Fitting {
  var rng = random.new(seed), fitting = sample.member()
  fitting.apply(:set_ease(Ease(8 + rng.below(18))))
  for club in fitting.bag.in_order() {
    yards = Yards(30 + 3 * rng.below(50))
    fitting.apply(:record(Shot { club, yards }))
  }

  fitting
}

// No claim covers what a view draws, so this works README.md's rules out by hand.
test "the scoreboard, the table and the sheet all show any bag's gaps and doubles" {
  set_time_limit(120s)
  fitting = draw_fitting(each(0..8))
  ease = fitting.ease
  shots = fitting.measured.in_order().reversed().sorted_by(shot => shot.yards)
  var widest = 0, uncovered = 0, holes = List<Text>(), doubles = List<Text>()
  var cells: List<(Int, Text)> = []
  for i in 1..shots.size {
    (near, far) = (shots[i - 1].yards, shots[i].yards)
    (shorter, longer) = (shots[i - 1].club.stamp(), shots[i].club.stamp())
    widest = max(widest, far - near)
    if far - near > ease {
      uncovered += far - near - ease
      holes.push("{near} to {far - ease} yd")
      cells.push((Int(longer), "{near}–{far - ease} uncovered"))
    } else if far - near <= ease / 3 {
      doubles.push("{far - ease} to {near} yd, by {shorter.mark} and {longer.mark}")
      cells.push((Int(longer), "Doubles the {shorter.mark}"))
    }

    cells.push((Int(longer), "{far - near} yd"))
  }

  tab = open_with(fitting)
  expect tab.texts(css(".scoreboard dd"))
    == ["{widest} yd", "{uncovered} yd", doubles.size.with_noun("pair", "pairs")]
  expect tab.count(css(".zone.uncovered")) == holes.size
  expect tab.count(css(".zone.doubled")) == doubles.size
  expect tab.texts(css(".bag .note, .bag .step")) == cells.sorted_by(it => it.0).map(it => it.1)
  tab.click("Build sheet")
  expect tab.texts(css(".findings section:not(:first-child) p")) == holes + doubles
}

import random
import test_tabs { BrowserTab, css, open_tab, role }
import ../helpers { choose, mark, open_with, saved_text, shown_member, start_ada }
import ../rules/catalog { Head }
import ../rules/club { AddedGrams, Extension }
import ../rules/fitting { Fitting }
import ../rules/measurements { Shot, Yards }
import ../rules/player { Player }
import ../rules/sample

with test_tabs

// What's left to print on, in pixels, inside Chromium's usual margins of 0.4 inches.
table Paper | width: Int | height: Int {
  a4        | 717        | 1046
  letter    | 739        | 979
}

fn lay_out_on(tab: BrowserTab, paper: Paper) {
  tab.resize(paper.width, paper.height)
  tab.set_printing(true)
}

// The sheet is out of the page's flow, so `html` has no height unless something else is printed.
fn sheets_used(tab: BrowserTab, paper: Paper) -> F64 {
  boxes = [css("html"), css(".build-sheet"), css(".signatures")].map(part => tab.bounding_box(part))
  var bottom = 0.0
  for box in boxes { bottom = max(bottom, box.y + box.height) }

  (bottom / F64(paper.height)).ceil()
}

// Returns what the specifications give for a club, under this heading.
fn specified(tab: BrowserTab, club: Str, heading: Str) -> Text? {
  table = "dialog table:not(.order *)"
  at = try tab.texts(css("{table} th")).find(heading)
  cells = tab.texts(css("{table} td"))
  cells[(try cells.find(club)) + at]
}

// What the sheet says.

test "the sheet has each club as it was adjusted, and the measurement that it came from" {
  tab = open_tab("/")
  tab.type("Shaft", "Steel 95 g, soft")
  tab.type("Loft slider", "-2")
  tab.type("Length slider", "2")
  tab.type("Weight slider", "2")
  tab.click("Build sheet")
  expect tab.count(css("dialog tbody tr")) == 14
  expect tab.texts(css("dialog tbody td"))[56..64] == [
    "7-iron", "Cast cavity 31°", "30° (1° strong)", "Steel 95 g, soft", "37½ in (½ in long)", "2 g",
    "D4", "155 est.",
  ]
  expect tab.texts(css("dialog tbody td:last-child"))[0] == "225 measured"
  expect tab.texts(css(".findings p")) == [
    "Driver 10.5° (adjustable): 225 yd",
    "7-iron 31° (cast cavity): 150 yd",
    "Pitching wedge 44° (cast cavity): 118 yd",
    "85 to 100 yd",
    "142 to 155 yd, by 7i and 6i",
    "155 to 167 yd, by 5i and 4i",
    "189 to 201 yd, by 5W and 3W",
  ]
}

test "the sheet counts the clubs that are there, and says when nothing is uncovered" {
  tab = open_tab("/")
  tab.click("Apply: Gap wedge 50° in, 5-iron out")
  tab.click("Lob wedge")
  tab.click("Take out")
  tab.click("Build sheet")
  expect tab.texts(css("dialog header p"))[0].starts_with("13 of 14 clubs, putter included")
  expect tab.is_visible("Nothing between clubs")
}

test "the sheet lists each uncovered stretch, and says when no clubs double up" {
  tab = open_tab("/")
  tab.type("The member can ease off by", "12 yd")
  tab.click("Build sheet")
  expect tab.texts(css(".findings section:not(:first-child) :is(h3, p)")) == [
    "Left uncovered", "85 to 106 yd", "183 to 189 yd", "207 to 213 yd", "Covered twice",
    "No clubs double up",
  ]
}

test "the sheet gives a head's added weight as it's to be when finished, and not as more to add" {
  tab = open_tab("/")
  tab.type("Weight slider", "6")
  mark(tab)
  tab.click("Build sheet")
  expect specified(tab, "7-iron", "Finished added weight") == "6 g"
  expect specified(tab, "7-iron", "Job") == "Keep $0" and not tab.screen().contains("Add to head")
  tab.click("Close")
  tab.type("Weight slider", "8")
  tab.click("Build sheet")
  expect specified(tab, "7-iron", "Finished added weight") == "8 g"
  expect tab.texts(css(".order td")) == ["7-iron", "Alter", "Added weight 6 g to 8 g", "$5"]
}

fn draw_settings(edit rng: random.Rng, edit fitting: Fitting) {
  for club in fitting.bag.in_order() {
    extension = Extension(rng.below(2))
    grams = AddedGrams(2 * rng.below(3))
    drawn = club.with_bend(rng.below(2)).with_extension(extension).with_added_grams(grams)
    fitting.apply(:rebuild(club.stamp(), drawn))
  }
}

test "whatever the member's club had, each setting is headed and given as the finished club's" {
  var rng = random.new(each(0..3)), fitting = sample.member()
  draw_settings(edit rng, edit fitting)
  fitting.apply(:mark_as_own)
  draw_settings(edit rng, edit fitting)
  tab = open_with(fitting)
  tab.click("Build sheet")
  for club in fitting.bag.clubs {
    (title, grams) = (club.stamp().title, club.added_grams)
    expect specified(tab, title, "Finished loft")?.starts_with(words.degrees(club.loft())) == true
    expect specified(tab, title, "Length")?.starts_with(words.inches(club.length())) == true
    expect specified(tab, title, "Finished added weight")
      == if grams == 0 { "–" } else { "{grams} g" }
  }
}

// The name and the notes.

test "notes and a corrected name are kept, but a blank name isn't" {
  tab = open_tab("/")
  tab.click("Build sheet")
  tab.type("Member's name", "Grace")
  tab.type("Notes for the workshop", "Midsize grips")
  tab.type("Member's name", " ")
  tab.click("Close")
  tab.reload()
  tab.click("Build sheet")
  expect tab.texts(css("dialog h2")) == ["Build sheet for Grace"]
  expect tab.value("Notes for the workshop") == "Midsize grips"
}

test "a corrected name is kept when Escape closes the sheet" {
  tab = open_tab("/")
  tab.click("Build sheet")
  tab.type("Member's name", "Grace")
  tab.press("escape")
  expect tab.count(css("dialog")) == 0 and shown_member(tab) == "Grace"
}

type Exit = button | escape | click_outside | reload

test "what's typed in any of the sheet's fields is kept at once, however the sheet is left" {
  set_time_limit(120s)
  tab = open_tab("/")
  tab.click("Build sheet")
  fields = ["Member's name", "Notes for the workshop"]
  expect tab.count(css("dialog :is(input, textarea, select)")) == fields.size
  field = fields[each(0..fields.size)]
  tab.type(field, "Grace Hopper")
  expect tab.value(field) == "Grace Hopper"
  expect saved_text(tab).contains("Grace Hopper")
  exit = each(Exit.button, :escape, :click_outside, :reload)
  match exit {
    :reload => tab.reload()
    :button => tab.click("Close")
    :escape => tab.press("escape")
    :click_outside => {
      tab.point_at(css("dialog"), -30.0, 50.0)
      tab.pointer_down()
      tab.pointer_up()
    }
  }

  expect tab.count(css("dialog")) == 0 and (exit == :reload or tab.is_focused("Build sheet"))
  tab.reload()
  tab.click("Build sheet")
  expect tab.value(field) == "Grace Hopper"
}

// The browser's own Print command leaves the focus in the field, which `set_printing` doesn't.
test "the sheet is headed with a corrected name while the focus is still in its field" {
  tab = open_tab("/")
  tab.click("Build sheet")
  tab.type("Member's name", "Grace")
  expect tab.texts(css("dialog h2")) == ["Build sheet for Grace"]
}

test "a name that's rubbed out goes back to what it was, and spaces around one are dropped" {
  tab = open_tab("/")
  tab.click("Build sheet")
  tab.type("Member's name", " Al ")
  tab.press("tab")
  expect tab.value("Member's name") == "Al"
  tab.press_in("Member's name", "end")
  for _ in 0..2 { tab.press("backspace") }

  expect tab.value("Member's name") == ""
  tab.press("tab")
  expect tab.value("Member's name") == "Al" and shown_member(tab) == "Al"
}

test "a half-typed name doesn't go to the member that another tab opens" {
  (first, second) = (open_tab("/"), open_tab("/"))
  start_ada(first)
  choose(first, "Sample member")
  first.click("Build sheet")
  first.type("Member's name", "Grace")
  expect shown_member(second) == "Grace"
  choose(second, "Ada")
  first.press("tab")
  expect shown_member(second) == "Ada"
}

// Printing.

test "on paper, the notes and signatures take the place of the controls" {
  set_time_limit(120s)
  tab = open_tab("/")
  tab.click("Build sheet")
  tab.type("Notes for the workshop", "Midsize grips")
  expect tab.is_visible("Print") and not tab.is_visible("Built by")
  tab.resize(718, 1000)
  tab.set_printing(true)
  expect tab.is_visible("Built by") and not tab.is_visible("Print")
  expect tab.texts(css(".notes")) == ["Midsize grips"]
  expect tab.bounding_box(css("dialog table")).width < 718.0
}

test "the sample's sheet is printed alone, on one sheet of paper unless its notes are long" {
  set_time_limit(120s)
  paper = each(Paper.a4, :letter)
  (lines, sheets) = each((0, 1.0), (60, 2.0))
  tab = open_tab("/")
  expect tab.is_visible("Club by club")
  tab.click("Build sheet")
  if lines > 0 {
    tab.paste("Notes for the workshop", "A line\n".repeat(lines))
  }

  lay_out_on(tab, paper)
  expect sheets_used(tab, paper) == sheets
  expect tab.is_visible("Built by") and not tab.is_visible("Club by club")
}

test "a bag whose every club is adjusted still fits one sheet, with no column cut off" {
  var fitting = sample.member()
  for club in fitting.bag.in_order() {
    wordy = club.with_bend(-3).with_extension(-5).with_added_grams(12).with_shaft(:graphite_60)
    fitting.apply(:rebuild(club.stamp(), wordy))
  }

  tab = open_with(fitting)
  tab.click("Build sheet")
  paper = each(Paper.a4, :letter)
  lay_out_on(tab, paper)
  expect tab.count(css("dialog td", text: "12 g")) == 14 and sheets_used(tab, paper) == 1.0
  table = tab.bounding_box(css("dialog table"))
  margins = tab.bounding_box(css(".signatures"))
  expect table.x == margins.x and table.width <= margins.width < F64(paper.width)
}

test "three jobs fit one sheet, even if every own club is adjusted, or every one is measured" {
  set_time_limit(120s)
  var fitting = sample.member()
  is_adjusted = each(true, false)
  for club in fitting.bag.in_order() {
    wordy = club.with_bend(-3).with_extension(-5).with_added_grams(12).with_shaft(:graphite_60)
    yards = Yards.of(Player(sample.measured()).carry(club).yards) else 15
    fitting.apply(
      if is_adjusted { :rebuild(club.stamp(), wordy) } else { :record(Shot { club, yards }) }
    )
  }

  fitting.apply(:mark_as_own)
  fitting.apply(:set_budget(0))
  is_buying = each(false, true)
  for head in [Head.forged_8, :forged_9, :forged_pitching] {
    own = fitting.bag.find(head.stamp) else panic("it isn't in the bag")
    club = if is_buying { own.with_head(head) } else { own }
    wordy = club.with_bend(1).with_extension(5).with_added_grams(11).with_shaft(:graphite_85)
    fitting.apply(:rebuild(head.stamp, wordy))
  }

  tab = open_with(fitting)
  tab.click("Build sheet")
  paper = each(Paper.a4, :letter)
  lay_out_on(tab, paper)
  expect tab.count(css(".order tbody tr")) == 3 and sheets_used(tab, paper) == 1.0
  for label in ["Jobs", "Specifications"] {
    table = tab.bounding_box(role(:table, label))
    expect table.width <= tab.bounding_box(css(".signatures")).width
  }
}

test "the table fits the dialog, and leaves room on one sheet for a good many notes" {
  set_time_limit(120s)
  (is_priced, paper, lines) = each(
    (false, Paper.a4, 12),
    (false, Paper.letter, 8),
    (true, Paper.a4, 16),
    (true, Paper.letter, 11),
  )
  tab = open_tab("/")
  for (slider, setting) in [("Loft", -1), ("Length", 2), ("Weight", 6)] {
    tab.type("{slider} slider", "{setting}")
  }

  if is_priced { mark(tab) }
  tab.click("Build sheet")
  tab.paste("Notes for the workshop", "A line\n".repeat(lines))
  expect tab.bounding_box(role(:table, "Specifications")).width
    <= tab.bounding_box(css("dialog")).width
  lay_out_on(tab, paper)
  expect sheets_used(tab, paper) == 1.0
}

test "whatever the sheet holds, all of it is printed and nothing else is" {
  set_time_limit(120s)
  (count, lines, width, height) =
    each((14, 60, 794, 1123), (2, 1, 794, 1123), (5, 200, 816, 1056), (13, 5, 1123, 794))
  tab = open_tab("/")

  // A lower count also leaves a toast showing.
  tab.type("Club count", "Up to {count}")
  tab.click("Build sheet")
  tab.paste("Notes for the workshop", List.filled_by(lines, i => "Line {i + 1}").join("\n"))
  tab.resize(width, height)
  tab.set_printing(true)
  expect tab.texts(css("body")) == tab.texts(css(".build-sheet"))
  expect tab.texts(css("body"))[0].ends_with("Line {lines} Fitted by Built by Checked by")

  sheet = tab.bounding_box(css(".build-sheet"))
  notes = tab.bounding_box(css(".notes"))
  signatures = tab.bounding_box(css(".signatures"))
  expect sheet.y == 0.0 and tab.bounding_box(css("html")).height <= max(sheet.height, F64(height))

  // The notes are in type that's 12 pixels high.
  expect notes.height >= F64(12 * lines) and notes.y + notes.height <= signatures.y
  expect signatures.y + signatures.height <= sheet.height
}

test "once the sheet is closed, the page itself is printed" {
  tab = open_tab("/")
  tab.click("Build sheet")
  tab.click("Close")
  lay_out_on(tab, :a4)
  expect tab.is_visible("Golf Bag Gap Finder") and tab.is_visible("Club by club")
}

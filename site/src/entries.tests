// When what's typed for a carry or a budget counts, when it's dropped, and then what Undo does to
// it. Which text is taken is in views/typed_numbers.tests.
import random
import test_tabs { BrowserTab, css, open_tab, wait }
import ./helpers {
  choose, delete_shown, driver_field, enter, enter_budget, iron_field, load, mark, measured_carries,
  open_in_chromium, open_marked, record, record_field, saved_book, shown_member, start_ada,
  start_bo,
}
import ./rules/book { Book }
import ./rules/fitting { Fitting }
import ./rules/sample

with test_tabs

const dropped = "An unfinished entry was dropped."

// Entering and dropping.

test "a half-typed carry is dropped on the way to another member, and entered by any other click" {
  set_time_limit(120s)
  tab = open_in_chromium()
  start_ada(tab)
  choose(tab, "Sample member")
  tab.type(iron_field, "15")
  tab.click("Member: Sample member")
  expect tab.value(iron_field) == "150"
  tab.click("Ada")
  expect tab.is_visible(dropped)
  choose(tab, "Sample member")
  expect tab.value(iron_field) == "150"
  tab.type(iron_field, "15")
  start_bo(tab)
  choose(tab, "Sample member")
  expect tab.value(iron_field) == "150"
  tab.type(iron_field, "155")
  tab.click("Driver")
  expect measured_carries(tab) == "PW 118, 7i 155, Dr 225"
  tab.click("Undo")
  expect tab.value(iron_field) == "150"
}

test "a half-typed budget is dropped on the way to another member, and entered by Tab" {
  set_time_limit(120s)
  tab = open_in_chromium()
  start_ada(tab)
  mark(tab)
  enter_budget(tab, "500")
  tab.type("Budget", "6")
  for member in ["Sample member", "Ada"] { choose(tab, member) }
  expect tab.value("Budget") == "500" and tab.is_visible(dropped)
  wait(6s)
  tab.type("Budget", "600")
  tab.press("tab")
  for member in ["Sample member", "Ada"] { choose(tab, member) }
  expect tab.value("Budget") == "600" and not tab.is_visible(dropped)
}

test "a distance that's out of range or was meant for another club isn't recorded" {
  tab = open_tab("/")
  record(tab, 1500)
  expect tab.texts(css(".carry .verdict")) == ["150 yd measured"]
  tab.type(record_field, "155")
  tab.click("Driver")
  expect tab.value(record_field) == ""
}

test "the member menu neither drops nor enters what's typed in the Record field" {
  tab = open_in_chromium()
  tab.type(record_field, "155")
  tab.click("Member: Sample member")
  expect not tab.is_visible(dropped) and tab.is_disabled("Delete this fitting")
  tab.press("escape")
  expect tab.value(record_field) == "155" and tab.value(iron_field) == "150"
}

test "a half-typed carry doesn't go to the member who takes a deleted one's place" {
  tab = open_tab("/")
  start_ada(tab)
  choose(tab, "Sample member")
  tab.type(record_field, "160")
  delete_shown(tab)
  expect tab.is_visible("Member: Ada") and tab.value(record_field) == ""
}

test "a half-typed carry doesn't go to the member that another tab opens" {
  (first, second) = (open_tab("/"), open_tab("/"))
  first.type(iron_field, "160")
  start_ada(second)
  first.press("enter")
  expect first.value(iron_field) == "130"
}

test "a half-typed carry isn't recorded for the next member when another tab deletes this one" {
  (first, second) = (open_tab("/"), open_tab("/"))
  start_ada(second)
  choose(second, "Sample member")
  first.type(iron_field, "160")
  delete_shown(second)
  first.press("enter")
  expect first.value(iron_field) == "130"
}

test "a budget that's half typed for one member isn't saved for another" {
  (tab, other) = (open_marked(), open_tab("/"))
  start_ada(tab)
  mark(tab)
  tab.type("Budget", "12")
  choose(other, "Sample member")
  tab.press("enter")
  tab.click("7-iron")
  expect tab.value("Budget") == "" and other.value("Budget") == ""
}

table Field | label: Str {
  driver    | driver_field
  iron      | iron_field
  budget    | "Budget"
}

// A member's entries, in the order of the fields.
type Entries = List<Text>

// A plain model of README.md's rules on when an entry counts.
data Model { members: List<Entries>, open: Int = 0 }

fn Model.enter(edit self, field: Field, typed: Str) { @members[@open][Int(field)] = typed }

// What the fitter does straight after typing.
type Way =
  | enter
  | tab
  | click_elsewhere
  | tap_elsewhere
  | click_menu
  | tap_menu
  | click_new
  | tap_new
  | other_tab
  | reload

fn press(tab: BrowserTab, target: Str, is_tap: Bool) {
  if is_tap { tab.tap(target) } else { tab.click(target) }
}

// Types in a field and goes on in that way, both on the page and in the model.
fn make_move(tab: BrowserTab, edit model: Model, field: Field, typed: Str, way: Way) {
  tab.type(field.label, typed)
  match way {
    :enter | :tab => {
      tab.press(if way == :enter { "enter" } else { "tab" })
      model.enter(field, typed)
    }
    :click_elsewhere | :tap_elsewhere => {
      press(tab, "7-iron", way == :tap_elsewhere)
      model.enter(field, typed)
    }
    :click_menu | :tap_menu => {
      press(tab, "Member: {shown_member(tab)}", way == :tap_menu)
      model.open = 1 - model.open
      tab.click(names[model.open])
    }
    :click_new | :tap_new => {
      press(tab, "New fitting", way == :tap_new)
      tab.click("Cancel")
    }
    :other_tab => {
      var book = saved_book(tab)
      model.open = 1 - model.open
      book.turn_to(model.open)
      load(tab, book)
      tab.click("Member: {shown_member(tab)}")
      tab.press("escape")
    }
    :reload => tab.reload()
  }
}

const typed_over: List<Text> = ["15", "150", "155", "225"]
const names: List<Text> = ["Ada", "Bo"]

fn marked(member: Str) -> Fitting {
  var fitting = Fitting(member, sample.measured())
  fitting.apply(:mark_as_own)
  fitting
}

fn entries_of(fitting: Fitting) -> Entries {
  yards = fitting.measured.in_order()[..2].map(shot => "{shot.yards}")
  yards + [fitting.pricing?.budget.map(dollars => "{dollars}") else ""]
}

test "in any session, a carry or a budget changes just when the fitter enters it" {
  set_time_limit(120s)
  var rng = random.new(each(0..2)), book = Book(marked(names[0]))
  book.add(marked(names[1]))
  var model = Model { members: book.fittings.map(entries_of), open: book.open }
  tab = open_in_chromium()
  load(tab, book)
  var ways = Way.all[..] + Way.all
  rng.shuffle(edit ways)
  for way in ways {
    field = Field.all[rng.below(Field.all.size)]
    typed = typed_over[rng.below(typed_over.size)]
    is_told = typed != model.members[model.open][Int(field)]
      and way is :click_menu | :tap_menu | :click_new | :tap_new
    make_move(tab, edit model, field, typed, way)
    expect saved_book(tab).fittings.map(entries_of) == model.members
    expect Field.all.map(it => tab.value(it.label)) == model.members[model.open]
    expect tab.is_visible(dropped) == is_told
    if is_told { tab.click(css(".toast button")) }
  }
}

// Undo and Redo in a field.

test "in a field, Ctrl+Z takes back the latest entry, unless there's something typed to drop" {
  set_time_limit(120s)
  tab = open_in_chromium()
  enter(tab, iron_field, "155")
  tab.click("5-iron")
  record(tab, 170)
  for (key, yards, five_iron) in [
    ("ctrl+z", "155", ""),
    ("ctrl+z", "150", ""),
    ("ctrl+z", "150", ""),
    ("ctrl+shift+z", "155", ""),
    ("ctrl+shift+z", "155", ", 5i 170"),
  ] {
    tab.press(key)
    expect measured_carries(tab) == "PW 118, 7i {yards}{five_iron}, Dr 225"
      and tab.value(iron_field) == yards
    expect tab.is_focused(record_field) and tab.value(record_field) == ""
  }

  tab.type(record_field, "18")
  tab.press("ctrl+z")
  expect tab.value(record_field) == "" and measured_carries(tab) == "PW 118, 7i 155, 5i 170, Dr 225"
}

test "Ctrl+Z after recording a carry takes that back, and leaves the budget" {
  set_time_limit(120s)
  tab = open_in_chromium()
  mark(tab)
  enter_budget(tab, "100")
  tab.click("5-iron")
  record(tab, 170)
  tab.press("ctrl+z")
  tab.click("Driver")
  tab.reload()
  expect tab.value("Budget") == "100" and measured_carries(tab) == "PW 118, 7i 150, Dr 225"
}

test "a carry that's typed after a drop and a Redo is entered, though the field once held it" {
  set_time_limit(120s)
  tab = open_in_chromium()
  tab.type(iron_field, "155")
  for key in ["enter", "ctrl+z"] { tab.press(key) }
  tab.type(iron_field, "15")
  for key in ["ctrl+z", "ctrl+shift+z"] { tab.press(key) }
  expect tab.value(iron_field) == "155"
  tab.type(iron_field, "150")
  tab.press(each("enter", "tab"))
  expect measured_carries(tab) == "PW 118, 7i 150, Dr 225"
}

// A plain model of README.md's rules on Undo in the fields. `shown` is what each field holds. The
// Record field comes after the others, and records the 7-iron.
data Desk {
  entered: Entries,
  shown: List<Text>,
  earlier: List<Entries> = [],
  later: List<Entries> = [],
}

const record_at = 3

fn Desk.go_to(edit self, entries: Entries) {
  for at, text in entries {
    if text != @entered[at] { @shown[at] = text }
  }

  @entered = entries
}

fn Desk.at_rest(self, at: Int) -> Text {
  if at == record_at { "" } else { @entered[at] }
}

fn Desk.enter(edit self, at: Int) {
  var entries = copy @entered
  if @shown[at] != @at_rest(at) {
    entries[if at == record_at { Int(Field.iron) } else { at }] = @shown[at]
  }

  if at == record_at { @shown[at] = "" }
  if entries == @entered { return }
  @earlier.push(@entered)
  @later.clear()
  @go_to(entries)
}

fn Desk.leave(edit self, at: Int) {
  if at != record_at { @enter(at) }
}

fn Desk.undo(edit self, at: Int) {
  if @shown[at] != @at_rest(at) {
    @shown[at] = @at_rest(at)
  } else if @earlier.pop() is some(entries) {
    @later.push(@entered)
    @go_to(entries)
  }
}

fn Desk.redo(edit self) {
  entries = @later.pop() else return
  @earlier.push(@entered)
  @go_to(entries)
}

// The last two set off the browser's own Undo and Redo, whose history runs across every field.
type Keystroke = type_over | type_and_enter | undo | redo | next_field | undo_in_dialog | ctrl_y

const keystrokes: List<Keystroke> = [
  :type_over, :type_over, :type_and_enter, :type_and_enter, :type_and_enter, :undo, :undo, :undo,
  :undo, :redo, :redo, :redo, :next_field, :next_field, :undo_in_dialog, :ctrl_y,
]

test "in any session, undoing in a field drops its text or takes back a step, and does no more" {
  set_time_limit(120s)
  var rng = random.new(each(0..3)), at = rng.below(4)
  fitting = marked("Ada")
  var desk = Desk { entered: entries_of(fitting), shown: entries_of(fitting) + [""] }
  labels = Field.all.map(field => Text(field.label)) + [record_field]
  tab = open_in_chromium()
  load(tab, Book(fitting))
  tab.focus(labels[at])
  for _ in 0..50 {
    keystroke = keystrokes[rng.below(keystrokes.size)]
    match keystroke {
      :type_over | :type_and_enter => {
        desk.shown[at] = typed_over[rng.below(typed_over.size)]
        tab.type(labels[at], desk.shown[at])
        if keystroke == :type_and_enter {
          tab.press("enter")
          desk.enter(at)
        }
      }
      :undo => {
        tab.press("ctrl+z")
        desk.undo(at)
      }
      :redo => {
        tab.press("ctrl+shift+z")
        desk.redo()
      }
      :next_field => {
        desk.leave(at)
        at = (at + 1 + rng.below(3)) % 4
        tab.click(labels[at])
      }
      :undo_in_dialog => {
        desk.leave(at)
        tab.click("Build sheet")
        tab.press_in("Notes for the workshop", "ctrl+z")
        tab.click("Close")
        tab.click(labels[at])
      }
      :ctrl_y => tab.press("ctrl+y")
    }

    expect entries_of(saved_book(tab).current()) == desk.entered
    expect labels.map(label => tab.value(label)) == desk.shown and tab.is_focused(labels[at])
  }
}

// What the page opens, and what it keeps, when the saved text is damaged.
import json
import random
import test_tabs { BrowserTab, css, open_tab, role }
import ./helpers { club_count, members, reload_with, saved_text, start_ada, start_bo }
import ./rules/fitting { Fitting }
import ./rules/sample

with test_tabs

fn open_with_ada_and_bo() -> BrowserTab {
  tab = open_tab("/")
  start_ada(tab)
  start_bo(tab)
  tab
}

test "damaged storage gives the sample, and says so" {
  tab = open_tab("/")
  reload_with(tab, `{"fittings":[],"open":0}`)
  expect tab.is_visible("The saved fittings couldn't be read, so this is the sample.")
  expect tab.count(css(".trace")) == 13
}

test "one damaged fitting hides no other, and stays in storage through later changes" {
  tab = open_with_ada_and_bo()
  reload_with(tab, saved_text(tab).replace(",130]", ",999]"))
  expect members(tab) == "Sample member, [Bo]"
  expect tab.texts(role(:alert)) == ["1 saved fitting couldn't be read."]
  for _ in 0..2 {
    tab.click("Take out")
    tab.reload()
  }

  expect members(tab) == "Sample member, [Bo]" and club_count(tab) == 12
  expect saved_text(tab).count("Ada") == 1 and saved_text(tab).count(",999]") == 1
}

test "if the open member's fitting is damaged, the first that can be read opens" {
  tab = open_with_ada_and_bo()
  reload_with(tab, saved_text(tab).replace(",150]", ",999]").replace(",160]", ",999]"))
  expect members(tab) == "[Ada]"
  expect tab.texts(role(:alert)) == ["2 saved fittings couldn't be read."]
}

test "text that's cut off in the last fitting still gives those before it" {
  tab = open_with_ada_and_bo()
  reload_with(tab, saved_text(tab).cut_text(",160]").0)
  expect members(tab) == "[Sample member], Ada"
  expect tab.texts(role(:alert)) == ["1 saved fitting couldn't be read."]
}

test "if no fitting can be read, the page shows the sample and keeps the text, each time" {
  tab = open_with_ada_and_bo()
  whole = saved_text(tab)
  for (size, key) in [(20, "fittings.unread"), (30, "fittings.unread.2")] {
    reload_with(tab, whole.first_bytes(size))
    expect members(tab) == "[Sample member]"
    expect tab.texts(role(:alert))
      == ["The saved fittings couldn't be read, so this is the sample."]
    tab.click("Take out")
    expect tab.stored(:local, key) == whole.first_bytes(size)
  }

  expect tab.stored(:local, "fittings.unread") == whole.first_bytes(20)
}

type Damage = range | head | field | repeat | quote | brace | half | start | junk | null

fn damaged(entry: Str, damage: Damage) -> Text {
  match damage {
    :range => entry.replace(`"limit":14`, `"limit":13`)
    :head => entry.replace("wood_5", "spoon")
    :field => entry.replace(`"bag"`, `"bog"`)
    :repeat => entry.replace(`"ease":18`, `"ease":18,"ease":18`)
    :quote => entry.replace(`"measured"`, `"measured`)
    :brace => entry[..entry.size - 1]
    :half => entry[..entry.size / 2]
    :start => entry[1..]
    :junk => "oops"
    :null => "null"
  }
}

test "whichever fittings are damaged, and however, the rest open and the damaged ones are kept" {
  set_time_limit(120s)
  var rng = random.new(each(0..24))
  var entries = List<Text>(), readable = List<Text>(), unread = List<Text>()
  (open, spared) = (rng.below(5), rng.below(5))
  for i in 0..5 {
    entry = json.encode(Fitting("Member {i}", sample.measured()))
    if i == spared or rng.below(2) == 0 {
      entries.push(entry)
      readable.push("Member {i}")
    } else {
      // The last three kinds leave no sign of where a fitting starts, so no program could tell one
      // of them from the rest of a damaged fitting before it.
      kinds = if i == 0 or readable.has("Member {i - 1}") { 10 } else { 7 }
      entries.push(damaged(entry, Damage.all[rng.below(kinds)]))
      unread.push(entries[i])
    }
  }

  shown = if readable.has("Member {open}") { "Member {open}" } else { readable[0] }
  tab = open_tab("/")
  reload_with(tab, `{"fittings":[` + entries.join(",") + `],"open":` + "{open}}")
  for clubs in [14, 13] {
    expect members(tab) == readable.join(", ").replace(shown, "[{shown}]")
    expect club_count(tab) == clubs
    expect tab.texts(role(:alert)) == match unread.size {
      0 => []
      1 => ["1 saved fitting couldn't be read."]
      else => ["{unread.size} saved fittings couldn't be read."]
    }

    tab.click("Take out")
    tab.reload()
    expect json.parse(saved_text(tab)).at("unread").decode<List<Text>>() == unread
  }
}

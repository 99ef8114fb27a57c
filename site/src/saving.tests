// What the page opens, and what it keeps, when the saved text is damaged.
import test_tabs { BrowserTab, css, open_tab, role }
import ./helpers { club_count, members, start_ada, start_bo }

with test_tabs

fn open_with_ada_and_bo() -> BrowserTab {
  tab = open_tab("/")
  start_ada(tab)
  start_bo(tab)
  tab
}

fn saved_text(tab: BrowserTab) -> Text {
  tab.stored(:local, "fittings") else panic("nothing is saved")
}

fn reload_with(tab: BrowserTab, text: Str) {
  tab.store(:local, "fittings", text)
  tab.reload()
}

test "one damaged fitting hides no other, and stays in storage through later changes" {
  tab = open_with_ada_and_bo()
  reload_with(tab, saved_text(tab).replace(",130]", ",999]"))
  expect members(tab) == "Sample member, [Bo]"
  expect tab.texts(role(:alert)) == ["1 saved fitting couldn't be read."]
  for _ in 0..2 {
    tab.click("Take out")
    tab.reload()
  }

  expect members(tab) == "Sample member, [Bo]" and club_count(tab) == 12
  expect saved_text(tab).count("Ada") == 1 and saved_text(tab).count(",999]") == 1
}

test "if the open member's fitting is damaged, the first that can be read opens" {
  tab = open_with_ada_and_bo()
  reload_with(tab, saved_text(tab).replace(",150]", ",999]").replace(",160]", ",999]"))
  expect members(tab) == "[Ada]"
  expect tab.texts(role(:alert)) == ["2 saved fittings couldn't be read."]
}

test "text that's cut off in the last fitting still gives those before it" {
  tab = open_with_ada_and_bo()
  reload_with(tab, saved_text(tab).cut_text(",160]").0)
  expect members(tab) == "[Sample member], Ada"
  expect tab.texts(role(:alert)) == ["1 saved fitting couldn't be read."]
}

test "if no fitting can be read, the page shows the sample and keeps the text, each time" {
  tab = open_with_ada_and_bo()
  whole = saved_text(tab)
  for (size, key) in [(20, "fittings.unread"), (30, "fittings.unread.2")] {
    reload_with(tab, whole.first_bytes(size))
    expect members(tab) == "[Sample member]"
    expect tab.texts(role(:alert))
      == ["The saved fittings couldn't be read, so this is the sample."]
    tab.click("Take out")
    expect tab.stored(:local, key) == whole.first_bytes(size)
  }

  expect tab.stored(:local, "fittings.unread") == whole.first_bytes(20)
}

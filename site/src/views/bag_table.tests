import test_tabs { css, open_tab }

with test_tabs

test "each row has the club's carry, the gap below it and its swing weight" {
  tab = open_tab("/")
  expect tab.texts(css(".bag .distance"))[..3]
    == ["measured 225 yd", "about 207 yd", "about 201 yd"]
  expect tab.texts(css(".bag .step")).join(" ").replace(" yd", "")
    == "18 6 18 10 6 7 10 10 10 12 33 11"
  expect tab.texts(css(".bag .note")) == ["Doubles the 5W", "Doubles the 5i", "85–100 uncovered"]
  expect tab.texts(css(".bag .weight")).join(" ") == "D2 D1 D2 D1 D1 D1 D1 D1 D1 D1 D1 D3 D3 D6"
}

test "a member who can't ease off as much has more uncovered, and fewer doubles" {
  tab = open_tab("/")
  tab.type("The member can ease off by", "12 yd")
  expect tab.texts(css(".bag .note"))
    == ["207–213 uncovered", "183–189 uncovered", "85–106 uncovered"]
  expect tab.texts(css(".scoreboard dd")) == ["33 yd", "33 yd", "0 pairs"]
}

test "a row puts its club on the workbench" {
  tab = open_tab("/")
  tab.click("Adjust the 4-hybrid")
  expect tab.texts(css(".workbench h2")) == ["4-hybrid"]
}

test "a row follows its club's adjustments" {
  tab = open_tab("/")
  tab.type("Loft slider", "1")
  tab.type("Length slider", "-1")
  expect tab.texts(css(".bag .build"))[7] == "Cast cavity, 0.5° weak, ¼ in short"
  expect tab.texts(css(".bag td:nth-child(2)"))[7] == "31.5°"
  expect tab.texts(css(".bag td:nth-child(3)"))[7] == "36¾ in"
}

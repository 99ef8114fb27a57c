import test_tabs { css, open_tab }

with test_tabs

test "the page opens on the sample member's flights" {
  expect open_tab("/").count(css(".trace")) == 13
}

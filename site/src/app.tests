import test_tabs { css, open_tab }

test "a hatchling and an adult are drawn, with three heads each" with test_tabs {
  expect open_tab("/").count(css(".head")) == 6
}

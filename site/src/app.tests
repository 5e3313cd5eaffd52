import test_tabs { css, open_tab }

test "every temptation is drawn" with test_tabs {
  expect open_tab("/").count(css("[data-thing]")) == 21
}

import test_tabs { css, open_tab }

test "a row of six frames is shown for each of two shapes" with test_tabs {
  expect open_tab("/").count(css("path.ink")) == 12
}

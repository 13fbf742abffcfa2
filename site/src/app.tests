import test_tabs { css, open_tab }

test "each sample is shown on each shape" with test_tabs {
  expect open_tab("/").count(css("path.ink")) == 24
}

import test_tabs { css, open_tab }

test "the page shows each starter scene" with test_tabs {
  expect open_tab("/").count(css("img")) == 3
}

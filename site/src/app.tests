import test_tabs { css, open_tab }

test "the page draws each key face" with test_tabs {
  expect open_tab("/").count(css(".puppet")) == 12
}

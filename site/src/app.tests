import test_tabs { css, open_tab }

test "a train is drawn for each level" with test_tabs {
  expect open_tab("/").count(css(".drawing")) == 5
}

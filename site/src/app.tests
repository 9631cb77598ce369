import test_tabs { css, open_tab }

test "each block is drawn as a quilt" with test_tabs {
  expect open_tab("/").count(css(".patchwork")) == 13
}

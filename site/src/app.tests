import test_tabs { css, open_tab }

test "everything in the catalog has a picture" with test_tabs {
  expect open_tab("/").count(css("figure")) == Kind.all.size
}

import test_tabs { css, open_tab }

with test_tabs

test "the page has its name" {
  expect open_tab("/").texts(css("h1")) == ["The Ever Roomier Paddies"]
}

import test_tabs { css, open_tab }

with test_tabs

test "the page opens" {
  expect open_tab("/").texts(css("h1")) == ["The Left-Handed Snail"]
}

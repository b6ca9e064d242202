import test_tabs { css, open_tab }

with test_tabs

test "the tank opens with Lefty as the mirror image of its neighbors" {
  tab = open_tab("/")
  expect tab.texts(css(".resident .name")) == ["Lefty", "Aster", "Basil", "Clover"]
  expect tab.texts(css(".resident .beads")) == ["? L", "? L", "? L", "? ?"]
  expect tab.count(css(`.resident .snail[transform="scale(-1 1)"]`)) == 1
  expect tab.attribute(css(".resident .snail:has(.scarf)"), "transform") == "scale(-1 1)"
}

import test_tabs { css, open_tab, wait }
import ../playing { pair_into_jars }

with test_tabs

test "a double click on Next week ends one week, and a click a second later ends the next" {
  tab = open_tab("/")
  pair_into_jars(tab, "Aster", "Basil")
  tab.double_click("Next week")
  expect tab.texts(css(".week")) == ["Week 2"]
  expect tab.texts(css(".news")) == ["Aster's and Basil's eggs hatched right, so each has an R."]
  wait(1s)
  tab.click("Next week")
  expect tab.texts(css(".week")) == ["Week 3"]
}

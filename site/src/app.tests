import test_tabs { css, open_tab }
import ./support/presses { click_all, left_hatching }

with test_tabs

test "the tank opens with Lefty as the mirror image of its neighbors" {
  tab = open_tab("/")
  expect tab.texts(css(".resident .name")) == ["Lefty", "Aster", "Basil", "Clover"]
  expect tab.texts(css(".resident .beads")) == ["? L", "? L", "? L", "? ?"]
  expect tab.count(css(`.resident .snail[transform="scale(-1 1)"]`)) == 1
  expect tab.attribute(css(".resident .snail:has(.scarf)"), "transform") == "scale(-1 1)"
}

test "the page fits a phone, even with a full tank and full jars" {
  tab = left_hatching()
  tab.resize(360, 740)
  expect not tab.overflows_horizontally(css("html"))
  click_all(tab, ["Lift one out: jar 1", "Lift one out: jar 1", "Fern", "Gorse"])
  expect not tab.overflows_horizontally(css("html"))
  tab.click("Pair them")
  expect not tab.overflows_horizontally(css("html"))
}

test "a name tag has its clutch's color, and odds only while they're in doubt" {
  tab = left_hatching()
  tab.click("Lift one out: jar 1")
  expect tab.texts(css(".tag.tape-sky")) == ["Dill L L", "Elm R ?", "Fern ? ? LL 25%"]
  expect tab.texts(css(".tag.tape-none")) == ["Clover ? ? LL 3%"]
}

test "a run of random clicks doesn't break the page, or lose Lefty" {
  set_time_limit(120s)
  tab = left_hatching()
  tab.run_random_steps(80)
  expect tab.count(css(".resident .scarf")) == 1
}

import test_tabs { css, open_tab }
import ../support/presses { click_all }

with test_tabs

test "Lefty and a neighbor can't be paired, and the page says why" {
  tab = open_tab("/")
  tab.click("Lefty")
  expect tab.is_visible("Now pick a partner for Lefty.")
  tab.click("Aster")
  expect tab.is_visible("Their shells are mirror images, so they can't mate.")
  expect tab.is_disabled("Pair them")
}

test "a second click unpicks a snail, and a third snail takes the second's place" {
  tab = open_tab("/")
  for name in ["Aster", "Basil", "Clover"] { tab.click(name) }
  expect tab.texts(css("[aria-pressed=true] .name")) == ["Aster", "Clover"]
  tab.click("Aster")
  expect tab.is_visible("Now pick a partner for Clover.")
}

// Otto laid right, so carries an L with a chance of 2 in 7, and passes one on with 1 in 7. Aster
// then passes one on with 4 in 7, and a stranger does with 1 in 6.
test "the forecast gives each mother's chance, and each egg's" {
  tab = open_tab("/")
  tab.click("Aster")
  tab.click("Clover")
  expect tab.texts(css(".forecast dt"))
    == ["Aster's eggs coil left", "Clover's eggs coil left", "Each egg's own genes are LL"]
  expect tab.texts(css(".forecast dd")) == ["14%", "3%", "10%"]
}

test "one pairing leaves two clutches, with the parents swapped" {
  tab = open_tab("/")
  for target in ["Aster", "Basil", "Pair them"] { tab.click(target) }
  expect tab.texts(css(".nest h2")) == ["Aster's eggs by Basil", "Basil's eggs by Aster"]
  expect tab.count(css(".paired")) == 2 and tab.count(css("[aria-pressed=true] .name")) == 0
  tab.click("Put outside: Aster's eggs")
  expect tab.texts(css(".nest h2")) == ["Basil's eggs by Aster"]
  tab.click("Move to a jar: Basil's eggs")
  tab.click("Clover")
  tab.click("Basil")
  expect tab.is_visible("Basil has already paired this week.") and tab.is_disabled("Pair them")
}

test "a second couple is told why it has to wait" {
  tab = open_tab("/")
  click_all(tab, ["Find a stranger", "Aster", "Basil", "Pair them", "Clover", "Dill"])
  expect tab.is_visible("Clear these eggs from the soil before the next pairing.")
  click_all(tab, ["Put outside: Aster's eggs", "Put outside: Basil's eggs"])
  expect not tab.is_disabled("Pair them")
}

test "a snail that's picked can be released, unless it's Lefty" {
  tab = open_tab("/")
  click_all(tab, ["Clover", "Release Clover", "Lefty"])
  expect tab.texts(css(".resident .name")) == ["Lefty", "Aster", "Basil"]
  expect tab.count(css(".soil button")) == 0
}

test "a double click throws out no more than one clutch" {
  tab = open_tab("/")
  tab.resize(1440, 900)
  click_all(tab, ["Aster", "Basil"])
  tab.double_click("Pair them")
  before = tab.bounding_box("Put outside: Basil's eggs")
  tab.double_click("Put outside: Aster's eggs")
  expect tab.texts(css(".nest h2")) == ["Basil's eggs by Aster"]
  expect tab.bounding_box("Put outside: Basil's eggs").x == before.x
}

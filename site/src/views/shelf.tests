import test_tabs { css, open_tab }
import ../support/presses { click_all, first_hatching, grow, left_hatching, pair_into_jars }

with test_tabs

const left_snail = `.snail[transform="scale(-1 1)"]`

test "eggs keep their secret until the next week" {
  tab = open_tab("/")
  pair_into_jars(tab, "Aster", "Basil")
  expect tab.texts(css(".family"))
    == ["Aster's by Basil", "Basil's by Aster", "Jar 3 is empty", "Jar 4 is empty"]
  expect tab.texts(css(".jar-status")) == ["Hatches next week", "Hatches next week"]
  expect tab.count(css(".shelf .egg")) == 12 and tab.count(css(".hatchling")) == 0
  tab.click("Next week")
  expect tab.texts(css(".week")) == ["Week 2"]
  expect tab.texts(css(".jar-status")) == ["coils right LL: 25%", "coils right LL: 25%"]
  expect tab.count(css(".shelf .egg")) == 0 and tab.count(css(".hatchling")) == 12
}

test "a right-coiled snail lays a left-coiled clutch, while its partner's coils right" {
  tab = left_hatching()
  expect tab.texts(css("#jar-3 .coil")) == ["coils left"]
  expect tab.texts(css("#jar-4 .coil")) == ["coils right"]

  // Elm carries an L with a chance of 2 in 3, and Dill always passes one on.
  expect tab.texts(css(".jar-status .chance"))[2..] == ["LL: 33%", "LL: 33%"]
  expect tab.count(css("#jar-3 {left_snail}")) == 6 and tab.count(css("#jar-4 {left_snail}")) == 0
  expect tab.count(css(".resident {left_snail}")) == 1
  expect tab.texts(css(".resident[aria-label=Dill] .beads")) == ["L L"]
  expect tab.texts(css(".resident[aria-label=Elm] .beads")) == ["R ?"]
}

test "the lettuce runs out, and comes back with the week" {
  tab = first_hatching()
  click_all(tab, ["Feed 0/2: jar 1", "Feed 1/2: jar 1"])
  expect tab.attribute(css(".lettuce"), "aria-label") == "1 leaf of lettuce left this week"
  tab.click("Feed 0/2: jar 2")
  expect tab.is_disabled("Growing: jar 1") and tab.is_disabled("No lettuce: jar 2")
  expect tab.count(css(".eaten")) == 3
  expect tab.count(css("#jar-1 .leaf")) == 2 and tab.count(css("#jar-2 .leaf")) == 1
  tab.click("Next week")
  expect tab.texts(css(".care .lamp")) == ["Lift one out", "Feed 1/2"]
  expect tab.count(css(".eaten")) == 0
}

test "snails leave the jar for the tank until that's full" {
  tab = first_hatching()
  grow(tab, 1)
  for _ in 0..4 { tab.click("Lift one out: jar 1") }
  expect tab.count(css(".resident")) == 8 and tab.count(css("#jar-1 .hatchling")) == 2
  expect tab.is_disabled("Tank is full: jar 1")
}

test "eggs wait in the soil until a jar is emptied" {
  tab = left_hatching()
  click_all(tab, ["Aster", "Clover", "Pair them"])
  expect tab.is_disabled("No free jar: Aster's eggs")
  click_all(tab, ["Next week", "Empty jar 2 into the garden", "Move to a jar: Clover's eggs"])
  expect tab.texts(css("#jar-2 .family")) == ["Clover's by Aster"]
  expect tab.texts(css(".nest h2")) == ["Aster's eggs by Clover"]
}

test "a label stays with its clutch, and doesn't pass to the jar's next one" {
  tab = first_hatching()
  tab.type("Label for jar 1", "Hopefuls")
  expect tab.count(css("#jar-1 .tape-sky")) == 1
  click_all(tab, ["Change the color of jar 1's label", "Next week"])
  expect tab.value("Label for jar 1") == "Hopefuls" and tab.count(css("#jar-1 .tape-lilac")) == 1
  expect tab.value("Label for jar 2") == ""
  tab.click("Empty jar 1 into the garden")
  pair_into_jars(tab, "Aster", "Clover")
  expect tab.value("Label for jar 1") == ""
}

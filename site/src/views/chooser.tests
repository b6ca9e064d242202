import test_tabs { css, open_tab }
import ../support/presses { click_all, first_hatching, pair_into_jars, win }
import ../support/screen { saved_game }

with test_tabs

test "an untouched tank is left without a question" {
  tab = open_tab("/")
  click_all(tab, ["Aster", "Tanks: The other clutch", "Start: Four grandparents"])
  expect tab.count(css("dialog")) == 0 and tab.is_visible("Pick two snails to pair them.")
  expect tab.texts(css(".resident .beads")) == ["? L", "R ?", "R ?", "R ?", "R ?"]

  // The chart shows Mabel's clutch, and that of the snail who got away.
  expect tab.count(css(".clutch .hatched.left")) == 2
}

test "a game that's under way is only thrown away if the player agrees" {
  tab = first_hatching()
  click_all(tab, ["Tanks: The other clutch", "Start over: The other clutch", "Cancel"])
  expect tab.texts(css(".week")) == ["Week 2"]
  click_all(tab, ["Start over: The other clutch", "Leave it"])
  expect tab.texts(css(".week")) == ["Week 1"] and tab.count(css(".hatchling")) == 0
}

test "the first week's work isn't thrown away unasked after a reload" {
  tab = open_tab("/")
  pair_into_jars(tab, "Aster", "Basil")
  tab.type("Label for jar 1", "Hopefuls")
  tab.reload()
  click_all(tab, ["Tanks: The other clutch", "Start: One thread"])
  expect tab.value("Label for jar 1") == "Hopefuls" and tab.is_visible("Leave it")
}

test "a family that's still being bred after the ending isn't thrown away unasked" {
  tab = win()
  click_all(tab, ["Stay and find out", "Next week", "Tanks: The other clutch", "Start: One thread"])
  expect tab.texts(css(".week")) == ["Week 6"] and tab.is_visible("Leave it")
}

test "each game after the first has a seed of its own" {
  tab = open_tab("/")
  var seeds = Set.of([u32(1)])
  for _ in 0..3 {
    click_all(tab, ["Tanks: The other clutch", "Start over: The other clutch"])
    seeds.add(saved_game(tab).seed)
  }

  expect seeds.size == 4
}

// The player's guesses.
import test_tabs { BrowserTab, css }
import ../support/presses { click_all, first_game, first_hatching, grow, pair_into_jars, press_for }
import ../support/screen { guesses, ink_of, score, supposed }

with test_tabs

test "a guess stays through blots and hatchings, until ink contradicts it" {
  set_time_limit(120s)
  tab = first_hatching(keeps_chart: true)
  grow(tab, 1)
  click_all(tab, ["Lift one out: jar 1", "LL", "Lift one out: jar 1", "LL"])
  press_for(tab, "Dill", "Has two Ls")
  expect supposed(tab, "Dill") == "RL" and score(tab) == "Inked 0 of 8, 1 blot"
  pair_into_jars(tab, "Dill", "Elm")
  tab.click("Next week")
  expect guesses(tab, "Dill") == ["LL", "LL"] and guesses(tab, "Elm") == ["LL", "LL"]

  press_for(tab, "Dill", "Has two Ls")
  press_for(tab, "Elm", "Has an R")
  for _ in 0..2 {
    expect ink_of(tab, "Dill") == "L L" and guesses(tab, "Dill") == ["LL", "LL"]
    expect ink_of(tab, "Elm") == "R ?" and guesses(tab, "Elm") == []
    expect tab.is_disabled("LL") and tab.is_enabled("RL") and score(tab) == "Inked 3 of 11, 1 blot"
    tab.reload()
    tab.click("Elm")
  }
}

test "a guess is never checked, and can be changed, erased and undone" {
  tab = first_game(keeps_chart: true)

  // The clutches prove that Lefty has an L.
  click_all(tab, ["RR", "RR", "RL"])
  expect guesses(tab, "Lefty") == ["RL", "RL"] and tab.attribute("RL", "aria-pressed") == "true"
  expect tab.attribute("Lefty", "aria-description")
    == "coils left, genes unknown and unknown, RL in pencil"
  expect ink_of(tab, "Lefty") == "? ?" and score(tab) == "Inked 0 of 6, 0 blots"
  tab.click("Erase")
  expect guesses(tab, "Lefty") == []
  click_all(tab, ["Undo", "Undo", "Has an L"])
  expect guesses(tab, "Lefty") == [] and tab.is_disabled("RR")
  tab.click("Undo")
  expect guesses(tab, "Lefty") == ["RR", "RR"]
  tab.click("Undo")
  expect guesses(tab, "Lefty") == [] and tab.is_disabled("Undo")
}

test "a guess goes with the snail that's undone" {
  tab = first_game(keeps_chart: true)
  click_all(tab, ["Find a stranger", "RL", "Undo", "Undo", "Find a stranger"])
  expect guesses(tab, "Dill") == []
}

test "a guess for a released snail closes the what-if, and counts as having played" {
  tab = first_game(keeps_chart: true)
  press_for(tab, "Otto", "RL")
  click_all(tab, ["Tanks: The other clutch", "Start: One thread", "Cancel", "Back to my snails"])
  click_all(tab, ["Has an L", "RR"])
  expect guesses(tab, "Otto") == ["RR"] and supposed(tab, "Otto") == ""
}

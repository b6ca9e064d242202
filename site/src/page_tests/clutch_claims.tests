// Claims about a whole clutch.
import json
import test_tabs { BrowserTab, css, open_tab }
import ../support/games { own_game, with_dill_alone }
import ../support/presses {
  click_all, first_game, first_hatching, grow, left_hatching, open_clutch, open_saved, open_snail,
  press_for,
}
import ../support/screen { guesses, ink_of, reasons, saved_game, score, supposed }

with test_tabs

fn claim_for(tab: BrowserTab, mother: Str, button: Str) {
  open_clutch(tab, mother)
  tab.click(button)
}

fn buttons(tab: BrowserTab) -> List<Text> { tab.texts(css(".entry button")) }

fn inked_buttons(tab: BrowserTab) -> List<Text> { tab.texts(css(".entry [aria-disabled=true]")) }

fn clues_of(tab: BrowserTab, name: Str) -> List<Text> {
  open_snail(tab, name)
  reasons(tab)
}

test "a proved claim inks each of the clutch's snails with its clue, in one step to undo" {
  tab = first_game(keeps_chart: true)
  open_clutch(tab, "Otto")
  expect buttons(tab) == ["All have an R", "All have an L", "All have two Ls"]
  expect reasons(tab) == [] and inked_buttons(tab) == []
  click_all(tab, ["All have an L", "All have an L"])
  expect reasons(tab) == ["Inked: All have an L."] and inked_buttons(tab) == ["All have an L"]
  for name in ["Aster", "Basil"] {
    expect ink_of(tab, name) == "? L"
    expect clues_of(tab, name) == ["Its father, Mabel, had only L genes to give."]
  }

  expect ["Mabel", "Otto", "Lefty"].all(name => ink_of(tab, name) == "? ?")
  expect score(tab) == "Inked 2 of 6, 0 blots"
  tab.click("Undo")
  expect score(tab) == "Inked 0 of 6, 0 blots" and tab.is_disabled("Undo")
  open_clutch(tab, "Otto")
  expect reasons(tab) == [] and inked_buttons(tab) == []
}

test "it reaches a released snail and erases its guess, and Undo leaves the ink that was there" {
  tab = first_game(keeps_chart: true)
  press_for(tab, "Aster", "Has an L")
  tab.click("RL")
  press_for(tab, "Basil", "RR")
  click_all(tab, ["Release", "Show dead ends"])
  claim_for(tab, "Otto", "All have an L")
  expect ink_of(tab, "Basil") == "? L" and guesses(tab, "Basil") == []
  expect guesses(tab, "Aster") == ["RL", "RL"] and score(tab) == "Inked 2 of 6, 0 blots"
  tab.click("Undo")
  expect ink_of(tab, "Aster") == "? L" and ink_of(tab, "Basil") == "? ?"
  expect guesses(tab, "Basil") == ["RR"]
}

test "a refused claim is one blot with a what-if, and Undo doesn't take it back" {
  tab = first_game(keeps_chart: true)
  open_clutch(tab, "Otto")
  click_all(tab, ["How it works", "All have two Ls"])
  expect supposed(tab, "Aster") == "RL"
  expect tab.texts(css(".blot [role=alert]"))[0].contains("What if Aster were RL?")
  click_all(tab, ["All have two Ls", "Close the what-if"])
  expect score(tab) == "Inked 0 of 6, 1 blot" and tab.is_disabled("Undo")
  expect tab.texts(css(".gene")) == List.filled(12, "?") and inked_buttons(tab) == []

  click_all(tab, ["All have an L", "All have an R", "Undo"])
  tab.reload()
  expect score(tab) == "Inked 0 of 6, 2 blots"
}

test "the ink is saved, and goes on a snail that's lifted later, as part of that move" {
  set_time_limit(120s)
  tab = left_hatching(keeps_chart: true)
  grow(tab, 3)
  open_clutch(tab, "Dill")
  expect buttons(tab) == []
  tab.click("Lift one out: jar 3")
  claim_for(tab, "Dill", "All have an L")
  expect ink_of(tab, "Fern") == "? L" and score(tab) == "Inked 1 of 12, 0 blots"

  tab.reload()
  open_clutch(tab, "Dill")
  expect reasons(tab) == ["Inked: All have an L."] and inked_buttons(tab) == ["All have an L"]
  tab.click("Lift one out: jar 3")
  expect ink_of(tab, "Gorse") == "? L" and score(tab) == "Inked 2 of 13, 0 blots"
  expect reasons(tab) == ["Its mother, Dill, had only L genes to give."]
  tab.click("Undo")
  expect not tab.is_visible("Gorse") and score(tab) == "Inked 1 of 12, 0 blots"
}

test "in the third tank, an L is proved of Otto's clutch, and not of Aster's" {
  tab = first_game(keeps_chart: true)
  click_all(tab, ["Tanks: The other clutch", "Start: Four grandparents"])
  claim_for(tab, "Otto", "All have an L")
  expect ink_of(tab, "Aster") == "? L" and ink_of(tab, "Clover") == "? L"
  claim_for(tab, "Aster", "All have an L")
  expect supposed(tab, "Elm") == "RR" and score(tab) == "Inked 2 of 21, 1 blot"
}

test "while the page keeps the chart, a clutch's entry has just its facts" {
  tab = first_game()
  open_clutch(tab, "Otto")
  expect tab.texts(css(".entry dd"))
    == ["Otto", "Mabel", "before week 1", "no label", "hatched right", "Aster, Basil"]
  expect tab.count(css(".entry > *")) == 2 and buttons(tab) == []
}

test "a claim that's proved of all who were lifted is a blot if one in the jar could break it" {
  tab = open_saved(with_dill_alone())
  claim_for(tab, "Aster", "All have an L")
  expect tab.is_visible("“All” means those lifted out, and the 5 still in the jar.")
  expect tab.texts(css(".blot [role=alert]")) == [
    "The clutches don't prove that. "
      + "What if Aster were RL, Basil were RL, and one that's still in the jar were RR? "
      + "The genes in squares fit every hatching, but they're only one possibility.",
  ]
  expect ["Aster", "Basil", "Dill"].map(name => supposed(tab, name)) == ["RL", "RL", "LL"]
  expect score(tab) == "Inked 0 of 10, 1 blot"

  click_all(tab, ["Empty jar 1 into the garden", "All have two Ls"])
  expect tab.is_visible("“All” means just those lifted out.") and ink_of(tab, "Dill") == "L L"
  expect reasons(tab) == ["Inked: All have two Ls."]
  expect inked_buttons(tab) == ["All have an L", "All have two Ls"]
}

test "each snail has a clue of its own for an R, which can discover a carrier" {
  tab = first_hatching(keeps_chart: true)
  claim_for(tab, "Otto", "All have an R")
  tab.click("All have an L")
  expect tab.texts(css(".entry .clues .bead")) == ["R", "L"] and tab.texts(css(".tally")) == ["1/6"]
  expect clues_of(tab, "Aster")[0] == "Its eggs by Basil hatched right, which takes an R."
  expect clues_of(tab, "Basil")[0] == "Its eggs by Aster hatched right, which takes an R."
  expect score(tab) == "Inked 4 of 8, 0 blots"
}

test "two tabs share a clutch's ink, and a claim isn't held against a game that wasn't showing" {
  (one, other) = (open_saved(with_dill_alone()), open_tab("/"))
  claim_for(one, "Dill", "All have an L")
  other.click("Lift one out: jar 2")
  expect ink_of(one, "Fern") == "? L" and one.is_disabled("Undo")

  theirs = own_game(:grandparents, 7)
  one.store(:local, "game", json.encode(theirs), is_heard: false)
  one.click("All have an R")
  expect saved_game(one) == theirs and score(one) == "Inked 0 of 21, 0 blots"
}

// Claims about one snail, and the ink and the blots that come of them.
import json
import test_tabs { BrowserTab, css, open_tab }
import ../support/games { own_game }
import ../support/presses { chart_switch, click_all, first_game, grow, left_hatching, press_for }
import ../support/screen { ink_of, reasons, saved_game, score }

with test_tabs

test "a proved claim is inked with its clue, without its steps, and no more than was claimed" {
  tab = first_game(keeps_chart: true)
  expect score(tab) == "Inked 0 of 6, 0 blots" and reasons(tab) == []
  press_for(tab, "Aster", "Has an L")
  expect ink_of(tab, "Aster") == "? L" and ink_of(tab, "Mabel") == "? ?"
  expect reasons(tab) == ["Its father, Mabel, had only L genes to give."]
  expect tab.texts(css(".resident .beads")) == ["? ?", "? L", "? ?", "? ?"]
  expect tab.texts(css(".entry header .beads")) == ["? L"]
  expect tab.attribute("Aster", "aria-description") == "coils right, genes unknown and L"

  press_for(tab, "Mabel", "Has an L")
  expect ink_of(tab, "Mabel") == "? L"
  expect reasons(tab) == ["Its eggs by Otto hatched left, which takes two L genes."]
  expect tab.texts(css(".entry [aria-disabled=true]")).has("Has an L")
  expect not tab.texts(css(".entry [aria-disabled=true]")).has("Has two Ls")
  tab.click("Has two Ls")
  expect ink_of(tab, "Mabel") == "L L" and score(tab) == "Inked 3 of 6, 0 blots"
}

test "one gene's clue doesn't give away the other's" {
  tab = left_hatching(keeps_chart: true)
  press_for(tab, "Aster", "Has an R")
  expect reasons(tab) == ["Its eggs by Basil hatched right, which takes an R."]
}

test "ink goes with the snail that's undone, and a blot stays" {
  tab = left_hatching(keeps_chart: true)
  grow(tab, 3)
  click_all(tab, ["Lift one out: jar 3", "Has an L"])
  expect ink_of(tab, "Fern") == "? L"
  click_all(tab, ["Undo", "Undo", "Find a stranger"])
  expect ink_of(tab, "Fern") == "? ?"
  click_all(tab, ["Has an L", "Undo"])
  expect not tab.is_visible("Fern") and score(tab) == "Inked 0 of 11, 1 blot"
  expect tab.is_disabled("Undo")
}

test "a claim that's repeated after an Undo is a new blot only if it's about another snail" {
  tab = left_hatching(keeps_chart: true)
  grow(tab, 3)
  click_all(tab, ["Find a stranger", "Has an R", "Undo", "Find a stranger", "Has an R", "Undo"])
  expect score(tab) == "Inked 0 of 11, 1 blot"
  click_all(tab, ["Lift one out: jar 3", "Has an R"])
  expect score(tab) == "Inked 0 of 12, 2 blots"
}

test "each new ink is one step to undo, within the week" {
  tab = first_game(keeps_chart: true)
  tab.double_click("Has an L")
  press_for(tab, "Otto", "Has an R")
  click_all(tab, ["Has an L", "Undo"])
  expect score(tab) == "Inked 1 of 6, 1 blot" and ink_of(tab, "Otto") == "? ?"
  tab.click("Undo")
  expect score(tab) == "Inked 0 of 6, 1 blot" and tab.is_disabled("Undo")
  click_all(tab, ["Has an R", "Next week"])
  tab.reload()
  expect score(tab) == "Inked 1 of 6, 1 blot" and tab.is_disabled("Undo")
}

test "a blot counts as having played, even once the chart has been given up" {
  tab = first_game(keeps_chart: true)
  press_for(tab, "Clover", "Has an R")
  before = saved_game(tab)
  click_all(tab, ["Tanks: The other clutch", "Start: One thread", "Cancel", "Back to my snails"])
  click_all(tab, [chart_switch, "Cancel"])
  expect saved_game(tab) == before and tab.is_checked(chart_switch)
  expect score(tab) == "Inked 0 of 6, 1 blot"

  click_all(tab, [chart_switch, "Give it up"])
  expect ink_of(tab, "Mabel") == "L L" and tab.count(css(".hint")) == 1 and score(tab) == ""
  expect tab.texts(css(".resident[aria-label=Lefty] .odds")) == ["LL 14%"]
  expect tab.is_disabled(chart_switch) and tab.is_disabled("Undo")
  tab.reload()
  click_all(tab, ["Tanks: The other clutch", "Start: One thread"])
  expect tab.is_disabled(chart_switch) and tab.is_visible("Leave it")
}

test "two tabs share one chart, and Undo in one can't take back the other's blot" {
  (one, other) = (first_game(keeps_chart: true), open_tab("/"))
  one.click("Has an L")
  other.click("Has an R")
  expect one.is_disabled("Undo") and score(one) == "Inked 1 of 6, 1 blot"

  press_for(one, "Otto", "Has an R")
  var theirs = saved_game(one)
  expect not theirs.claim_gene(:snail(5), :left)
  one.store(:local, "game", json.encode(theirs), is_heard: false)
  one.click("Undo")
  expect score(one) == "Inked 2 of 6, 2 blots"
}

test "a claim isn't held against a game that this tab wasn't showing" {
  tab = first_game(keeps_chart: true)
  theirs = own_game(:grandparents, 7)
  tab.store(:local, "game", json.encode(theirs), is_heard: false)
  tab.click("Has an R")
  expect saved_game(tab) == theirs and score(tab) == "Inked 0 of 21, 0 blots"
}

test "a run of random clicks doesn't break a chart that the player keeps, or lose Lefty" {
  set_time_limit(120s)
  tab = left_hatching(keeps_chart: true)
  click_all(tab, ["RL", "Has an R", "Has an L"])
  tab.run_random_steps(80)
  expect tab.count(css(".resident .scarf")) == 1
}

// This was written by the last release in which claims were only about single snails.
const snail_claims_save: Str = embed "snail_claims_save.json"

test "a game from before clutches had claims opens with its ink, guesses and blots" {
  tab = open_tab("/")
  tab.store(:local, "game", snail_claims_save)
  tab.reload()
  expect ["Mabel", "Aster", "Basil"].map(name => ink_of(tab, name)) == ["L L", "? L", "? ?"]
  expect tab.texts(css("#member-4 .guess")) == ["RR"] and score(tab) == "Inked 3 of 6, 2 blots"
  press_for(tab, "Aster", "Has two Ls")
  expect score(tab) == "Inked 3 of 6, 2 blots"
}

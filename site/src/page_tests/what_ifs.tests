// The what-if that shows why a claim was a blot.
import json
import test_tabs { BrowserTab, css, open_tab, wait }
import ../rules/family { real_genes }
import ../rules/genes { Claim }
import ../rules/looks { name_of }
import ../rules/luck { Seed }
import ../support/games { own_game }
import ../support/presses {
  chart_switch, click_all, first_game, first_hatching, open_clutch, open_saved, press_for,
}
import ../support/screen { ink_of, saved_game, score, supposed }
import ../support/wander { wander_on }

with test_tabs

fn has_what_if(tab: BrowserTab) -> Bool { tab.count(css(".blot, .supposed")) > 0 }

test "a blot shows genes that fit the hatchings and make the claim false, until something is inked" {
  tab = first_game(keeps_chart: true)
  click_all(tab, ["Aster", "Basil", "Pair them", "Put outside: Aster's eggs"])
  click_all(tab, ["Move to a jar: Basil's eggs", "Next week"])
  expect tab.texts(css(".news")) == ["Basil's eggs hatched right."]
  press_for(tab, "Aster", "Has an R")
  expect tab.texts(css(".blot [role=alert]")) == [
    "The clutches don't prove that. What if Aster were LL? "
      + "The genes in squares fit every hatching, but they're only one possibility.",
  ]
  expect ["Aster", "Mabel", "Otto", "Basil"].map(name => supposed(tab, name))
    == ["LL", "LL", "RL", "RL"]
  expect tab.is_visible(
    "Aster on the chart: coils right, genes unknown and unknown, LL in this what-if"
  )
  expect tab.texts(css(".bead, .gene")).all(letter => letter == "?")

  click_all(tab, ["Close the what-if", "Has an R"])
  expect supposed(tab, "Aster") == "LL" and score(tab) == "Inked 0 of 7, 1 blot"
  press_for(tab, "Basil", "Has an R")
  expect not has_what_if(tab)
    and ink_of(tab, "Basil") == "R ?"
    and score(tab) == "Inked 1 of 7, 1 blot"
  expect tab.texts(css(".tally")) == ["0/6"]
  tab.click("Has an L")
  expect tab.texts(css(".tally")) == ["1/6"]
}

test "in the third tank, an L is proved for a parent of the runaway, and not for a grandparent" {
  tab = first_game(keeps_chart: true)
  click_all(tab, ["Tanks: The other clutch", "Start: Four grandparents"])
  expect score(tab) == "Inked 0 of 21, 0 blots"
  press_for(tab, "Ivy", "Has an L")
  expect ink_of(tab, "Ivy") == "? L"
  press_for(tab, "Elm", "Has an L")
  expect ["Elm", "Gorse", "Ivy", "Kale"].map(name => supposed(tab, name))
    == ["RR", "RL", "RL", "LL"]
  expect score(tab) == "Inked 1 of 21, 1 blot"
}

type Leave =
  | close
  | escape
  | move
  | move_and_undo
  | undo
  | next_week
  | give_up
  | new_tank
  | other_tab
  | reload

test "it goes when it's closed or anything is done to the game, and not when a snail is picked" {
  tab = first_game(keeps_chart: true)
  click_all(tab, ["Has an L", "Has an R", "Clover", chart_switch, "Cancel"])
  expect has_what_if(tab)
  match Leave.all[each(0..Leave.all.size)] {
    :close => tab.press_in("Close the what-if", "enter")
    :escape => tab.press_in("Has an R", "escape")
    :move => tab.click("Release")
    :move_and_undo => click_all(tab, ["Find a stranger", "Undo"])
    :undo => tab.click("Undo")
    :next_week => tab.click("Next week")
    :give_up => click_all(tab, [chart_switch, "Give it up"])
    :new_tank => click_all(tab, ["Tanks: The other clutch", "Start: One thread", "Leave it"])
    :other_tab => tab.store(:local, "game", json.encode(wander_on(saved_game(tab), 2, 20)))
    :reload => tab.reload()
  }

  expect not has_what_if(tab)
}

test "Escape closes it after a click on a snail in the tank, the news or the score" {
  tab = first_game(keeps_chart: true)
  open_clutch(tab, "Otto")
  click_all(tab, ["All have two Ls", each("Aster", css(".news"), css(".score"))])
  expect has_what_if(tab)
  tab.press("escape")
  expect not has_what_if(tab) and score(tab) == "Inked 0 of 6, 1 blot"
}

// Makes a blot without moving the focus or the pointer, and then leaves time for a tooltip.
fn expect_escape_to_close(tab: BrowserTab) {
  tab.fire_event("Has two Ls", "click")
  wait(1s)
  expect has_what_if(tab)
  tab.press("escape")
  expect not has_what_if(tab)
}

// Week 2, with full jars and a move to undo.
fn with_every_control() -> BrowserTab {
  tab = first_hatching(keeps_chart: true)
  click_all(tab, ["Feed 0/2: jar 1", "Aster"])
  tab
}

test "Escape closes it from wherever Tab can go" {
  set_time_limit(120s)
  tab = with_every_control()
  tab.focus("Tanks: The other clutch")
  for _ in 0..60 {
    expect_escape_to_close(tab)
    if tab.is_focused("Erase") { break }
    tab.press("tab")
  }

  expect tab.is_focused("Erase")
}

test "Escape closes it after a click on any part of the page, and wherever the pointer rests" {
  set_time_limit(120s)
  tab = with_every_control()
  for part in ["h1", ".week", ".news", ".soil", "#jar-1 input", "#jar-4", ".score", ".entry h2"] {
    tab.click(css(part))
    expect_escape_to_close(tab)
  }

  for target in [css(".lettuce"), "Undo", "Empty jar 1 into the garden"] {
    tab.hover(target)
    expect_escape_to_close(tab)
  }
}

test "while a dialog is open, Escape closes only that, and the what-if is next" {
  tanks = "Tanks: The other clutch"
  ways_in: List<(List<Text>, Int)> = [
    ([tanks], 1),
    ([tanks, css("dialog h2")], 1),
    ([tanks, "Start: One thread"], 2),
    ([chart_switch], 1),
  ]
  (steps, dialogs) = ways_in[each(0..4)]
  tab = first_game(keeps_chart: true)
  tab.click("Has two Ls")
  click_all(tab, steps)
  for left in reverse 0..dialogs {
    tab.key_down("escape")
    if left == 0 { tab.key_repeat("escape") }
    tab.key_up("escape")
    expect tab.count(css("dialog[open]")) == left and has_what_if(tab)
  }

  tab.press("escape")
  expect not has_what_if(tab) and tab.is_checked(chart_switch)
}

test "the notebook turns to the chart for it, and shows the dead ends while it lasts" {
  tab = first_game(keeps_chart: true)
  click_all(tab, ["Clover", "Release", "How it works", "Has an L"])
  expect supposed(tab, "Clover") == "RR" and tab.count(css(".supposed")) == 12
  tab.click("Close the what-if")
  expect tab.count(css(".member")) == 5 and not tab.is_checked("Show dead ends")
}

test "a chart that the player has zoomed moves to the snail that was blotted" {
  tab = open_saved(own_game(:grandparents, 7))
  click_all(tab, ["Zoom in", "Elm", "Has an L"])
  wait(1s)
  (frame, elm) =
    (tab.bounding_box(css(".sheet")), tab.bounding_box(css(".member[aria-current=true]")))
  expect frame.x <= elm.x and elm.x + elm.width <= frame.x + frame.width
  expect frame.y <= elm.y and elm.y + elm.height <= frame.y + frame.height
}

// The score, and the letters on the chart, after each claim about each snail in the tank.
fn verdicts(seed: Seed) -> List<List<Text>> {
  tab = open_saved(own_game(:siblings, seed))
  seen = [2, 3, 4, 5].flat_map(id => Claim.all.map(claimed => {
    press_for(tab, name_of(id), claimed.caption)
    tab.texts(css(".score, .blot, .gene, .supposed, .reason"))
  }))

  tab.close()
  seen
}

test "verdicts and what-ifs are the same, whatever genes the snails are hiding" {
  set_time_limit(120s)
  hidden = real_genes(own_game().family)
  other = List.filled_by(500, seed => Seed(seed)).first_where(seed => {
    genes = real_genes(own_game(:siblings, seed).family)
    every id in 2..=5 { genes[id].in_order() != hidden[id].in_order() }
  }) else panic("some seed gives these four snails other genes")

  expect verdicts(1) == verdicts(other)
}

// What a chart that the player keeps can earn.
import test_tabs { BrowserTab, css }
import ../support/presses {
  chart_switch, click_all, first_game, first_hatching, grow, left_hatching, press_for,
}
import ../support/screen { score }

with test_tabs

// Week 5, with Fern ready for Lefty, and everything inked but Otto's R.
fn nearly_inked() -> BrowserTab {
  tab = left_hatching(keeps_chart: true)
  grow(tab, 3)
  tab.click("Lift one out: jar 3")
  for name in ["Mabel", "Dill"] { press_for(tab, name, "Has two Ls") }
  for name in ["Aster", "Basil", "Elm"] { press_for(tab, name, "Has an R") }
  for name in ["Lefty", "Aster", "Basil", "Fern"] { press_for(tab, name, "Has an L") }
  tab
}

// Gives what the ending says of the chart.
fn pair_lefty(tab: BrowserTab) -> List<Text> {
  click_all(tab, ["Lefty", "Fern", "Pair them"])
  tab.texts(css(".ending .result > *"))
}

test "a win with everything inked and no blot earns that tank a lasting badge" {
  set_time_limit(120s)
  tab = nearly_inked()
  press_for(tab, "Otto", "Has an R")
  expect pair_lefty(tab) == ["Inked 12 of 12, 0 blots", "Clean chart"]
  tab.click("Next tank: One thread")
  expect tab.is_checked(chart_switch) and score(tab) == "Inked 0 of 5, 0 blots"
  expect tab.texts(css(".bead, .gene")).all(letter => letter == "?")
  tab.reload()
  click_all(tab, [chart_switch, "Tanks: One thread"])
  expect tab.texts(css(".tanks li:first-child .badge")) == ["Best: a mate in week 5", "Clean chart"]
  expect tab.count(css(".tanks .badge")) == 2
}

test "a gene that's left out or a blot costs the badge, and ink after the win is too late" {
  set_time_limit(120s)
  tab = nearly_inked()
  has_blot = each(false, true)
  if has_blot {
    press_for(tab, "Otto", "Has an R")
    tab.click("Has an L")
  }

  expect pair_lefty(tab)
    == [if has_blot { "Inked 12 of 12, 1 blot" } else { "Inked 11 of 12, 0 blots" }]
  tab.click("Stay and find out")
  press_for(tab, "Otto", "Has an R")
  click_all(tab, ["Put outside: Lefty's eggs", "Tanks: The other clutch"])
  expect tab.texts(css(".tanks .badge")) == ["Best: a mate in week 5"]
}

test "the total counts dead ends" {
  tab = first_hatching(keeps_chart: true)
  click_all(tab, ["Empty jar 1 into the garden", "Empty jar 2 into the garden", "Basil", "Release"])
  expect tab.count(css(".member")) == 5 and score(tab) == "Inked 0 of 8, 0 blots"
}

test "a hidden carrier is discovered only by an R and an L in ink on one snail" {
  tab = first_hatching(keeps_chart: true)
  press_for(tab, "Aster", "Has an L")
  press_for(tab, "Basil", "Has an R")
  tab.click("RL")
  expect tab.texts(css(".tally")) == ["0/6"]
  tab.click("Has an L")
  expect tab.texts(css(".toast")) == ["Discovery: A hidden carrier ×"]
}

test "once the chart is given up, the page's own ink discovers it" {
  tab = first_hatching(keeps_chart: true)
  click_all(tab, [chart_switch, "Give it up"])
  expect tab.texts(css(".tally")) == ["1/6"]
}

test "trophies from before there were clean charts are still there" {
  tab = first_game()
  tab.store(:local, "trophies", `{"best_weeks":[["siblings",5]],"discovered":["carrier"]}`)
  tab.click("Tanks: The other clutch")
  expect tab.texts(css(".tanks .badge, .tally")) == ["Best: a mate in week 5", "1/6"]
}

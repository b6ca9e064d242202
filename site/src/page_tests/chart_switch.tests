// The switch that gives the chart to the player, and what the page then leaves unsaid.
import json
import test_tabs { BrowserTab, css, open_tab, role, wait }
import ../rules/looks { name_of }
import ../rules/stories { Story }
import ../support/games { own_game }
import ../support/presses {
  chart_switch, click_all, first_game, first_hatching, left_hatching, open_saved,
}
import ../support/screen { saved_game }
import ../support/wander { wander_on }

with test_tabs

fn expect_blank_chart(tab: BrowserTab) {
  expect tab.is_checked(chart_switch) and tab.count(css(".hint")) == 0
  expect tab.texts(css(".bead, .gene")).all(letter => letter == "?")
  expect tab.count(css(`.member:not([aria-label$="genes unknown and unknown"])`)) == 0
  expect tab.count(css(`.resident:not([aria-description$="genes unknown and unknown"])`)) == 0
  said = tab.screen().replace("Pencil [RR] [RL] [LL]", "")
  for giveaway in ["%", "LL", "tangled", "has an R", "has two L", "shows that", "would"] {
    expect not said.contains(giveaway)
  }
}

test "the switch is off for a new visitor, and moves freely until something is done" {
  tab = open_tab("/")
  expect not tab.is_checked(chart_switch)
  tab.click(chart_switch)
  tab.reload()
  expect_blank_chart(tab)
  expect tab.texts(css(".origin")) == ["Laid by Mabel, fathered by Otto."]
  tab.click(chart_switch)
  expect tab.count(css("dialog")) == 0 and tab.is_visible("LL 14%") and tab.is_enabled(chart_switch)

  click_all(tab, ["Aster", "Basil", "Pair them"])
  expect tab.is_disabled(chart_switch) and not tab.is_checked(chart_switch)
  tab.click("Undo")
  expect tab.is_enabled(chart_switch)
}

test "while the switch can't be moved, its tooltip says why" {
  tab = open_tab("/")
  label = css("label", text: chart_switch)
  tab.click("Find a stranger")
  tab.hover(label)
  wait(1s)
  expect tab.is_disabled(chart_switch)
  expect tab.texts(role(:tooltip)) == ["Start a tank afresh to keep its chart"]
  tab.click("Undo")
  tab.hover(label)
  wait(1s)
  expect tab.is_enabled(chart_switch) and tab.texts(role(:tooltip)) == []
}

test "turning it off asks first, and is final" {
  tab = first_hatching(keeps_chart: true)
  tab.click("Feed 0/2: jar 1")
  before = saved_game(tab)
  click_all(tab, [chart_switch, "Cancel"])
  expect saved_game(tab) == before and tab.is_enabled("Undo")
  expect_blank_chart(tab)
  click_all(tab, [chart_switch, "Give it up"])
  expect tab.is_disabled(chart_switch)
    and not tab.is_checked(chart_switch)
    and tab.is_disabled("Undo")
  expect tab.texts(css(".news")) == ["Aster's and Basil's eggs hatched right, so each has an R."]
  expect tab.texts(css(".resident .beads")) == ["? L", "R L", "R L", "? ?"]
}

test "a new tank starts with the switch as it stood, and the Hints setting is kept" {
  tab = first_game(keeps_chart: true)
  click_all(tab, ["Tanks: The other clutch", "Start: One thread"])
  expect_blank_chart(tab)
  click_all(tab, ["Next week", chart_switch, "Give it up", "Tanks: One thread"])
  click_all(tab, ["Start: The other clutch", "Leave it"])
  expect not tab.is_checked(chart_switch) and tab.count(css(".hint")) == 1
  click_all(tab, ["Hints", chart_switch])
  expect tab.is_disabled("Hints")
  tab.click(chart_switch)
  expect not tab.is_checked("Hints") and tab.count(css(".hint")) == 0
}

test "the switch doesn't undo what another tab has played, unheard" {
  tab = if each(true, false) { first_hatching(keeps_chart: true) } else { first_game() }
  theirs = wander_on(own_game(:siblings, 2), 2, 20)
  tab.store(:local, "game", json.encode(theirs), is_heard: false)
  tab.click(chart_switch)
  if tab.is_visible("Give it up") { tab.click("Give it up") }
  expect saved_game(tab) == theirs and tab.is_checked(chart_switch)
}

test "the news only says how eggs hatched" {
  tab = left_hatching(keeps_chart: true)
  expect tab.texts(css(".news")) == ["Dill's eggs hatched left! Elm's eggs hatched right."]
  expect tab.texts(css(".jar-status"))
    == ["coils right", "coils right", "coils left", "coils right"]
}

test "in place of the odds, the soil only says what a pairing gives" {
  tab = first_game(keeps_chart: true)
  click_all(tab, ["Aster", "Basil"])
  expect tab.texts(css(".forecast > *"))
    == ["Aster and Basil", "Each will lay a clutch that the other has fathered."]
}

test "the warning that the L may be lost stays, and starting over keeps the switch on" {
  tab = first_game(keeps_chart: true)
  click_all(tab, ["Aster", "Release", "Basil", "Release"])
  expect tab.count(css(".cold")) == 1
  click_all(tab, ["Start over", "Leave it"])
  expect_blank_chart(tab)
}

test "no tag, jar, entry or forecast gives odds or a gene, in games that were played at random" {
  set_time_limit(120s)
  (story, seed) = each((Story.siblings, 15), (Story.lone_sibling, 2), (Story.grandparents, 3))
  game = wander_on(own_game(story, u32(seed)), u32(seed), 300)
  tab = open_saved(game)
  click_all(
    tab,
    ["Show dead ends"]
      + game.clutches_in(:soil).map(id => {
        "Put outside: {name_of(game.records().clutches[id].mother)}'s eggs"
      })
      + ["Next week"],
  )

  for id in reverse 0..game.pets.size {
    if not game.is_in_tank(id) { continue }
    tab.click(name_of(id))
    expect_blank_chart(tab)
  }
}

// Ways through the first tank, for page tests. Aster and Basil each have an R and an L there, and
// the first four to be lifted from their clutch are Dill (LL), Elm, Fern (LL) and Gorse.
import json
import test_tabs { BrowserTab, css, open_tab }
import ../rules/game { Game }
import ./screen { on_chart }

pub fn click_all(tab: BrowserTab, targets: [Text]) {
  for target in targets { tab.click(target) }
}

pub fn pair_into_jars(tab: BrowserTab, one: Str, other: Str) {
  click_all(tab, [one, other, "Pair them"])
  click_all(tab, ["Move to a jar: {one}'s eggs", "Move to a jar: {other}'s eggs"])
}

pub fn grow(tab: BrowserTab, jar: Int) {
  click_all(tab, ["Feed 0/2: jar {jar}", "Feed 1/2: jar {jar}", "Next week"])
}

pub const chart_switch = "I keep the chart"

pub fn first_game(keeps_chart: Bool = false) -> BrowserTab {
  tab = open_tab("/")
  if keeps_chart { tab.click(chart_switch) }
  tab
}

// Week 2, with Aster's clutch hatched in jar 1 and Basil's in jar 2.
pub fn first_hatching(keeps_chart: Bool = false) -> BrowserTab {
  tab = first_game(keeps_chart)
  pair_into_jars(tab, "Aster", "Basil")
  tab.click("Next week")
  tab
}

// Week 4, with Dill's left-coiled clutch in jar 3 and Elm's right-coiled one in jar 4.
pub fn left_hatching(keeps_chart: Bool = false) -> BrowserTab {
  tab = first_hatching(keeps_chart)
  grow(tab, 1)
  click_all(tab, ["Lift one out: jar 1", "Lift one out: jar 1"])
  pair_into_jars(tab, "Dill", "Elm")
  tab.click("Next week")
  tab
}

// Week 5, just after Lefty has paired with Fern, who is from Dill's clutch. README.md gives these
// presses as its example.
pub fn win() -> BrowserTab {
  tab = left_hatching()
  grow(tab, 3)
  click_all(tab, ["Lift one out: jar 3", "Lefty", "Fern", "Pair them"])
  tab
}

pub fn open_saved(game: Game) -> BrowserTab {
  tab = open_tab("/")
  tab.store(:local, "game", json.encode(game))
  tab.reload()
  tab
}

// Opens a snail's entry from the chart.
pub fn open_snail(tab: BrowserTab, name: Str) { tab.press_in(on_chart(name), "enter") }

// Opens a snail's entry, and presses one of its buttons.
pub fn press_for(tab: BrowserTab, name: Str, button: Str) {
  open_snail(tab, name)
  tab.click(button)
}

// Opens the entry of the clutch that this snail laid, from the chart.
pub fn open_clutch(tab: BrowserTab, mother: Str) {
  tab.press_in(css(`.clutch[aria-label^="` + mother + `'s clutch"]`), "enter")
}

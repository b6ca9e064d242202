// Ways through the first tank, for page tests. Aster and Basil each have an R and an L there, and
// the first four to be lifted from their clutch are Dill (LL), Elm, Fern (LL) and Gorse.
import test_tabs { BrowserTab, open_tab }

pub fn click_all(tab: BrowserTab, targets: [Text]) {
  for target in targets { tab.click(target) }
}

pub fn pair_into_jars(tab: BrowserTab, one: Str, other: Str) {
  click_all(tab, [one, other, "Pair them"])
  click_all(tab, ["Move to a jar: {one}'s eggs", "Move to a jar: {other}'s eggs"])
}

pub fn grow(tab: BrowserTab, jar: Int) {
  click_all(tab, ["Feed 0/2: jar {jar}", "Feed 1/2: jar {jar}", "Next week"])
}

// Week 2, with Aster's clutch hatched in jar 1 and Basil's in jar 2.
pub fn first_hatching() -> BrowserTab {
  tab = open_tab("/")
  pair_into_jars(tab, "Aster", "Basil")
  tab.click("Next week")
  tab
}

// Week 4, with Dill's left-coiled clutch in jar 3 and Elm's right-coiled one in jar 4.
pub fn left_hatching() -> BrowserTab {
  tab = first_hatching()
  grow(tab, 1)
  click_all(tab, ["Lift one out: jar 1", "Lift one out: jar 1"])
  pair_into_jars(tab, "Dill", "Elm")
  tab.click("Next week")
  tab
}

// Week 5, just after Lefty has paired with Fern, who is from Dill's clutch.
pub fn win() -> BrowserTab {
  tab = left_hatching()
  grow(tab, 3)
  click_all(tab, ["Lift one out: jar 3", "Lefty", "Fern", "Pair them"])
  tab
}

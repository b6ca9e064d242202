import test_tabs { BrowserTab, css, open_tab, wait }
import ../playing { click_all, first_hatching, grow, left_hatching, open_saved, saved_game }
import ../rules/game { Game }
import ../rules/stories { Story }

with test_tabs

fn hint(tab: BrowserTab) -> Text { tab.texts(css(".hint")).join("") }

test "the news says what each hatching proves" {
  expect first_hatching().texts(css(".news"))
    == ["Aster's and Basil's eggs hatched right, so each has an R."]
}

test "a left-coiled hatching leads the news, for one week" {
  tab = left_hatching()
  expect tab.texts(css(".news")) == [
    "Dill's eggs hatched left! So Dill has two L genes. Elm's eggs hatched right, so Elm has an R.",
  ]
  expect hint(tab) == "Feed jar 3 (Dill's). Any of them would suit Lefty."
  wait(1s)
  tab.click("Next week")
  expect tab.texts(css(".news"))[0].starts_with("Nothing hatched this week")
}

test "the hints lead through the first week, and can be turned off" {
  tab = open_tab("/")
  expect hint(tab).starts_with("Pair Aster with Basil. Lefty's mother fathered Aster")
  click_all(tab, ["Aster", "Basil", "Pair them"])
  expect hint(tab).starts_with("Move Aster's eggs to a jar.")
  click_all(tab, ["Move to a jar: Aster's eggs", "Move to a jar: Basil's eggs"])
  expect hint(tab).ends_with("Go on to next week.")
  tab.click("Hints")
  expect hint(tab) == ""
}

test "the last hint pairs Lefty" {
  tab = left_hatching()
  grow(tab, 3)
  tab.click("Lift one out: jar 3")
  expect hint(tab) == "Pair Lefty with Fern. Their shells match!"
}

test "eggs that are in Lefty's way aren't said to be worthless" {
  tab = left_hatching()
  grow(tab, 3)
  click_all(tab, ["Lift one out: jar 3", "Dill", "Elm", "Pair them"])
  expect hint(tab) == "Clear Dill's eggs from the soil, so that Lefty can pair."
}

test "the note warns when the last carrier has gone, and not while its eggs are kept" {
  tab = open_tab("/")
  click_all(tab, ["Aster", "Basil", "Pair them", "Aster", "Release", "Basil", "Release"])
  tab.click("Put outside: Aster's eggs")
  expect tab.count(css(".cold")) == 0
  tab.click("Put outside: Basil's eggs")
  expect tab.count(css(".cold")) == 1
}

test "the switch stays as it was left, through reloads and new tanks" {
  tab = open_tab("/")
  tab.click("Hints")
  tab.reload()
  expect not tab.is_checked("Hints") and hint(tab) == ""
  click_all(tab, ["Tanks: The other clutch", "Start over: The other clutch"])
  expect not tab.is_checked("Hints")
  click_all(tab, ["Hints", "Tanks: The other clutch", "Start: Four grandparents"])
  expect tab.is_checked("Hints") and hint(tab) != ""
  tab.reload()
  expect tab.is_checked("Hints")
}

test "until the switch is moved, hints are on in just the first tank" {
  tab = open_tab("/")
  click_all(tab, ["Tanks: The other clutch", "Start: Four grandparents"])
  expect not tab.is_checked("Hints") and hint(tab) == ""
  tab.reload()
  click_all(tab, ["Tanks: Four grandparents", "Start: The other clutch"])
  expect tab.is_checked("Hints") and hint(tab) != ""
}

test "the switch works when it can't be saved" {
  tab = open_tab("/")
  tab.set_storage_full(true)
  tab.click("Hints")
  expect not tab.is_checked("Hints") and hint(tab) == ""
}

test "while the L may be lost there's no hint, and a button starts the tank over" {
  tab = open_tab("/")
  click_all(tab, ["Aster", "Release", "Basil", "Release"])
  expect tab.count(css(".cold")) == 1 and hint(tab) == "" and tab.is_checked("Hints")
  click_all(tab, ["Start over", "Cancel"])
  expect tab.texts(css(".resident .name")) == ["Lefty", "Clover"]
  tab.click("Undo")
  expect tab.is_visible("Basil") and hint(tab) != ""
  expect tab.count(css(".cold")) == 0 and not tab.is_visible("Start over")
  click_all(tab, ["Release", "Start over", "Leave it"])
  expect tab.texts(css(".week")) == ["Week 1"] and tab.is_visible("Tanks: The other clutch")
  expect tab.count(css(".resident")) == 4 and hint(tab) != ""
}

test "with hints off, moves go on beside the warning, and Start over keeps to the same tank" {
  story = each(Story.lone_sibling, Story.grandparents)
  tab = open_saved(Game(story, 7))
  for name in tab.texts(css(".resident .name")).filter(name => name != "Lefty") {
    click_all(tab, [name, "Release"])
  }

  click_all(tab, ["Find a stranger", "Next week"])
  expect saved_game(tab).week == 2 and not tab.is_checked("Hints")
  click_all(tab, ["Start over", "Leave it"])
  fresh = saved_game(tab)
  expect fresh == Game(story, fresh.seed) and fresh.seed != 7
}

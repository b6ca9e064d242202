import test_tabs { BrowserTab, css, open_tab, wait }
import ../rules/game { Game }
import ../rules/stories { Story }
import ../support/presses { click_all, first_hatching, grow, left_hatching, open_saved, win }
import ../support/screen { saved_game }

with test_tabs

fn hint(tab: BrowserTab) -> Text { tab.texts(css(".hint")).join("") }

fn news(tab: BrowserTab) -> Text { tab.texts(css(".news")).join("") }

test "the news says what each hatching proves" {
  expect first_hatching().texts(css(".news"))
    == ["Aster's and Basil's eggs hatched right, so each has an R."]
}

test "a left-coiled hatching leads the news, for one week" {
  tab = left_hatching()
  expect tab.texts(css(".news")) == [
    "Dill's eggs hatched left! So Dill has two L genes. Elm's eggs hatched right, so Elm has an R.",
  ]
  expect hint(tab) == "Feed jar 3 (Dill's). Any of them would suit Lefty."
  wait(1s)
  tab.click("Next week")
  expect tab.texts(css(".news"))[0].starts_with("Nothing hatched this week")
}

test "the hints lead through the first week, and can be turned off" {
  tab = open_tab("/")
  expect hint(tab).starts_with("Pair Aster with Basil. Lefty's mother fathered Aster")
  click_all(tab, ["Aster", "Basil", "Pair them"])
  expect hint(tab).starts_with("Move Aster's eggs to a jar.")
  click_all(tab, ["Move to a jar: Aster's eggs", "Move to a jar: Basil's eggs"])
  expect hint(tab).ends_with("Go on to next week.")
  tab.click("Hints")
  expect hint(tab) == ""
}

test "after a week in which nothing was done, the hint is to test a snail by its own eggs" {
  tab = open_tab("/")
  tab.click("Next week")
  expect news(tab) == "Nothing hatched this week."
  expect hint(tab)
    == "Pair Aster with Basil. A right-coiled shell can hide two L genes, and the snail's own eggs will tell."
}

test "a right-coiled clutch is worth feeding, and the news tells when it has grown" {
  tab = first_hatching()
  expect hint(tab)
    == "Feed jar 1 (Aster's). They all coil right, but their own genes will only show a generation later."
  grow(tab, 1)
  expect news(tab)
    == "Nothing hatched this week, but there are young snails big enough for the tank."
}

test "when there are few neighbors, the hint is to find a stranger" {
  tab = open_tab("/")
  click_all(tab, ["Clover", "Release"])
  expect hint(tab) == "The line is running thin. Find a stranger, who might carry an L."
}

test "eggs that would test nobody and beat no jar are to be put outside" {
  tab = first_hatching()
  click_all(tab, ["Aster", "Clover", "Pair them"])
  for mother in ["Aster", "Clover"] {
    expect hint(tab) == "Put {mother}'s eggs outside. They aren't worth a jar."
    tab.click("Put outside: {mother}'s eggs")
  }
}

// Does as the hint says, going by its words alone.
fn follow_hint(tab: BrowserTab) {
  said = hint(tab).replace(".", "")
  match said.words().list() {
    ["Pair", one, "with", other, ..] => click_all(tab, [one, other, "Pair them"])
    ["Move", whose, ..] => tab.click("Move to a jar: {whose} eggs")
    ["Put" | "Clear", whose, ..] => tab.click("Put outside: {whose} eggs")
    ["Feed", "jar", jar, ..] => tab.click(css("#jar-{jar} .care .lamp", showing: "Feed"))
    ["Lift", "a", "snail", "out", "of", "jar", jar, ..] => tab.click("Lift one out: jar {jar}")
    ["Empty", "jar", jar, ..] => tab.click("Empty jar {jar} into the garden")
    ["Pick", name, ..] => click_all(tab, [name, "Release {name}"])
    ["That's", "all", ..] => tab.click("Next week")
    else => panic("the first game has no such hint: {said}")
  }
}

test "following every hint wins the first game, and makes room on the way" {
  set_time_limit(120s)
  tab = open_tab("/")
  var given = List<(Text, Text)>()
  while tab.count(css(".ending")) == 0 {
    given.push((tab.texts(css(".week"))[0], hint(tab)))
    follow_hint(tab)
  }

  pairing = given.find_where(it => it.1.starts_with("Pair Fern with Gorse."))
    else panic("Fern is paired with Gorse")
  expect given[pairing + 1] == ("Week 3", "Empty jar 2 (Basil's), to make room for the new eggs.")
  expect given.first_where(it => it.0 == "Week 5")?.1
    == "Pick Clover and release it, to make room in the tank."
  expect given.last()?.1 == "Pair Lefty with Hazel. Their shells match!"
}

test "Lefty's pairing is the news until the week ends" {
  tab = win()
  tab.click("Stay and find out")
  expect news(tab) == "Lefty has paired at last."
  tab.click("Next week")
  expect news(tab)
    == "Nothing hatched this week, but there are young snails big enough for the tank."
}

test "the last hint pairs Lefty" {
  tab = left_hatching()
  grow(tab, 3)
  tab.click("Lift one out: jar 3")
  expect hint(tab) == "Pair Lefty with Fern. Their shells match!"
}

test "eggs that are in Lefty's way aren't said to be worthless" {
  tab = left_hatching()
  grow(tab, 3)
  click_all(tab, ["Lift one out: jar 3", "Dill", "Elm", "Pair them"])
  expect hint(tab) == "Clear Dill's eggs from the soil, so that Lefty can pair."
}

test "the note warns when the last carrier has gone, and not while its eggs are kept" {
  tab = open_tab("/")
  click_all(tab, ["Aster", "Basil", "Pair them", "Aster", "Release", "Basil", "Release"])
  tab.click("Put outside: Aster's eggs")
  expect tab.count(css(".cold")) == 0
  tab.click("Put outside: Basil's eggs")
  expect tab.count(css(".cold")) == 1
}

test "the switch stays as it was left, through reloads and new tanks" {
  tab = open_tab("/")
  tab.click("Hints")
  tab.reload()
  expect not tab.is_checked("Hints") and hint(tab) == ""
  click_all(tab, ["Tanks: The other clutch", "Start over: The other clutch"])
  expect not tab.is_checked("Hints")
  click_all(tab, ["Hints", "Tanks: The other clutch", "Start: Four grandparents"])
  expect tab.is_checked("Hints") and hint(tab) != ""
  tab.reload()
  expect tab.is_checked("Hints")
}

test "until the switch is moved, hints are on in just the first tank" {
  tab = open_tab("/")
  click_all(tab, ["Tanks: The other clutch", "Start: Four grandparents"])
  expect not tab.is_checked("Hints") and hint(tab) == ""
  tab.reload()
  click_all(tab, ["Tanks: Four grandparents", "Start: The other clutch"])
  expect tab.is_checked("Hints") and hint(tab) != ""
}

test "the switch works when it can't be saved" {
  tab = open_tab("/")
  tab.set_storage_full(true)
  tab.click("Hints")
  expect not tab.is_checked("Hints") and hint(tab) == ""
}

test "while the L may be lost there's no hint, and a button starts the tank over" {
  tab = open_tab("/")
  click_all(tab, ["Aster", "Release", "Basil", "Release"])
  expect tab.count(css(".cold")) == 1 and hint(tab) == "" and tab.is_checked("Hints")
  click_all(tab, ["Start over", "Cancel"])
  expect tab.texts(css(".resident .name")) == ["Lefty", "Clover"]
  tab.click("Undo")
  expect tab.is_visible("Basil") and hint(tab) != ""
  expect tab.count(css(".cold")) == 0 and not tab.is_visible("Start over")
  click_all(tab, ["Release", "Start over", "Leave it"])
  expect tab.texts(css(".week")) == ["Week 1"] and tab.is_visible("Tanks: The other clutch")
  expect tab.count(css(".resident")) == 4 and hint(tab) != ""
}

test "with hints off, moves go on beside the warning, and Start over keeps to the same tank" {
  story = each(Story.lone_sibling, Story.grandparents)
  tab = open_saved(Game(story, 7))
  for name in tab.texts(css(".resident .name")).filter(name => name != "Lefty") {
    click_all(tab, [name, "Release"])
  }

  click_all(tab, ["Find a stranger", "Next week"])
  expect saved_game(tab).week == 2 and not tab.is_checked("Hints")
  click_all(tab, ["Start over", "Leave it"])
  fresh = saved_game(tab)
  expect fresh == Game(story, fresh.seed) and fresh.seed != 7
}

import test_tabs { BrowserTab, css, open_tab }
import ../support/games { inbred_game }
import ../support/presses { click_all, first_hatching, grow, left_hatching, open_saved }
import ../support/screen { reasons }

with test_tabs

fn chances(tab: BrowserTab) -> List<Text> { tab.texts(css(".entry dd")) }

test "Lefty's shell tells of its mother, and leaves its own genes in doubt" {
  tab = open_tab("/")
  expect tab.texts(css(".origin"))
    == ["Laid by Mabel, fathered by Otto. This shell shows that Mabel has two L genes."]
  expect reasons(tab) == [
    "Its mother, Mabel, had only L genes to give.",
    "Its own eggs would show whether it has two L genes.",
  ]
  expect chances(tab) == ["0%", "86%", "14%"]
  expect not tab.is_visible("Release")
}

test "a hatching turns pencil into ink" {
  tab = first_hatching()
  tab.click("Aster")
  expect reasons(tab) == [
    "Its eggs by Basil hatched right, which takes an R.",
    "Its father, Mabel, had only L genes to give.",
  ]
  expect chances(tab) == ["0%", "100%", "0%"]
  bars =
    [1, 2].map(row => tab.attribute(css(".chances div:nth-child({row}) .bar"), "style") else "")
  expect bars[0].contains("width: 0px") and bars[1].contains("width: 70px")
}

test "a left-coiled clutch proves its mother's genes, and not its father's" {
  tab = left_hatching()
  tab.click("Dill")
  expect reasons(tab) == ["Its eggs by Elm hatched left, which takes two L genes."]
  expect chances(tab) == ["0%", "0%", "100%"]
  tab.click("Elm")
  expect tab.texts(css(".entry .clues .bead")) == ["R", "?"]
  expect chances(tab) == ["33%", "67%", "0%"]
}

test "a stranger can be found once a week, and released" {
  tab = open_tab("/")
  tab.click("Find a stranger")
  expect tab.texts(css(".origin")) == ["Found in the garden, so its parents are unknown."]
  expect chances(tab) == ["69%", "28%", "3%"]
  expect not tab.is_visible("Find a stranger")

  click_all(tab, ["Aster", "Dill", "Release"])
  expect tab.texts(css(".resident .name")) == ["Lefty", "Aster", "Basil", "Clover"]
  expect tab.is_visible("In the garden") and tab.is_visible("Now pick a partner for Aster.")
  tab.click("Next week")
  expect tab.is_visible("Find a stranger")
}

test "a snail whose family is too tangled gets no odds, and the page says why" {
  game = inbred_game(5, 160)
  tangled = game.residents().first_where(id => odds.of_snail(game.records(), id) is none)
    else panic("this game should be too tangled for one snail's odds")
  tab = open_saved(game)
  tab.click(name_of(tangled))
  expect tab.is_visible("The family is too tangled to say.") and chances(tab) == []
}

fn facts(tab: BrowserTab) -> List<Text> { tab.texts(css(".entry .facts dd")) }

test "a clutch's tag opens its entry, by the keys or by a click" {
  tab = open_tab("/")
  click_all(tab, ["Aster", "Basil", "Pair them", "Move to a jar: Aster's eggs"])
  tab.type("Label for jar 1", "hope")
  click_all(tab, ["Put outside: Basil's eggs", "Next week"])
  grow(tab, 1)
  tab.click("Lift one out: jar 1")
  tab.focus(css("#member-5"))
  tab.press("tab")
  expect tab.is_focused("Aster's clutch by Basil on the chart: hatched right, labeled hope")
  tab.press(each("enter", "space"))
  expect tab.texts(css(".entry dt")) == ["Mother", "Father", "Laid", "Label", "Eggs", "Lifted out"]
  expect facts(tab) == ["Aster", "Basil", "week 1", "“hope”", "hatched right", "Dill"]

  tab.click("Mabel's clutch by Otto on the chart: hatched left")
  expect facts(tab) == ["Mabel", "Otto", "before week 1", "no label", "hatched left", "Lefty"]
  expect tab.texts(css(".opener[aria-current=true] .title")) == ["Mabel's"]
  expect tab.attribute(css(".descent.lit"), "data-clutch") == "0"
}

test "a clutch's entry names its released young too" {
  tab = open_tab("/")
  click_all(tab, ["Aster", "Release", "Otto's clutch by Mabel on the chart: hatched right"])
  expect facts(tab)[5] == "Aster, Basil"
}

test "an entry for eggs follows them until they hatch, and closes if their pairing is undone" {
  tab = open_tab("/")
  pairing: List<Text> = [
    "Basil",
    "Clover",
    "Pair them",
    "Clover's clutch by Basil on the chart: not hatched",
  ]
  click_all(tab, ["Next week"] + pairing)
  expect facts(tab) == ["Clover", "Basil", "week 2", "no label", "not hatched", "nobody"]
  tab.click("Undo")
  expect tab.attribute(css(".entry"), "aria-label") == "Lefty's entry"
  click_all(tab, pairing + ["Move to a jar: Clover's eggs", "Next week"])
  expect facts(tab)[2..5] == ["week 2", "no label", "hatched right"]
}

// What Undo takes back, and what it leaves.
import json
import random
import test_tabs { BrowserTab, css, open_tab, wait }
import ../rules/game { Game }
import ../rules/luck { Seed }
import ../support/games { after }
import ../support/presses { click_all, first_hatching, open_saved, pair_into_jars }
import ../support/screen { saved_game }
import ../support/wander { wander, wander_on }

with test_tabs

test "this week's moves can be taken back, but not the week itself" {
  tab = first_hatching()
  expect tab.is_disabled("Undo")
  click_all(tab, ["Feed 0/2: jar 1", "Empty jar 1 into the garden", "Basil", "Release", "Undo"])
  expect tab.count(css(".resident")) == 4 and tab.count(css("#jar-1 .hatchling")) == 0
  tab.click("Undo")
  expect tab.is_visible("Feed 1/2: jar 1")
  tab.click("Undo")
  expect tab.is_visible("Feed 0/2: jar 1") and tab.count(css(".eaten")) == 0
  expect tab.is_disabled("Undo") and tab.texts(css(".week")) == ["Week 2"]
}

test "each label is one step to undo" {
  tab = first_hatching()
  for text in ["H", "Ho", "Hope"] { tab.type("Label for jar 1", text) }
  tab.type("Label for jar 2", "Spare")
  tab.click("Undo")
  expect tab.value("Label for jar 1") == "Hope" and tab.value("Label for jar 2") == ""
  tab.click("Undo")
  expect tab.value("Label for jar 1") == "" and tab.is_disabled("Undo")
}

test "undoing a label's color, or a second writing, leaves the words that it had" {
  tab = first_hatching()
  tab.type("Label for jar 1", "Hopefuls")
  click_all(tab, ["Change the color of jar 1's label", "Undo"])
  expect tab.value("Label for jar 1") == "Hopefuls" and tab.count(css("#jar-1 .tape-sky")) == 1
  tab.type("Label for jar 1", "Best")
  tab.click("Aster")
  tab.type("Label for jar 1", "x")
  tab.click("Undo")
  expect tab.value("Label for jar 1") == "Best"
}

test "undoing the arrival of a snail that's picked leaves no trace of it" {
  tab = open_tab("/")
  click_all(tab, ["Find a stranger", "Dill", "Undo"])
  expect tab.attribute(css(".entry"), "aria-label") == "Lefty's entry"
  expect tab.is_visible("Pick two snails to pair them.")
}

test "two tabs share one game, and neither can undo the other's moves" {
  (one, other) = (open_tab("/"), open_tab("/"))
  click_all(one, ["Find a stranger", "Aster", "Clover"])
  pair_into_jars(other, "Aster", "Basil")
  expect one.is_disabled("Undo") and not other.is_disabled("Undo")
  expect one.is_visible("Aster has already paired this week.")
  expect one.count(css(".shelf .egg")) == 12 and other.count(css(".resident")) == 5
}

test "Undo in a tab that missed another's moves doesn't wipe them out" {
  tab = open_tab("/")
  tab.click("Find a stranger")
  later = json.encode(wander(:siblings, 1, 40))
  tab.store(:local, "game", later, is_heard: false)
  tab.click("Undo")
  expect tab.stored(:local, "game") == later and tab.is_disabled("Undo")
}

type Control = stranger | care | color | empty_jar | next_week
type Step = press(Control) | write(Text) | undo | other_tab(seed: Seed, is_heard: Bool)

fn any_step(edit rng: random.Rng) -> Step {
  match rng.below(11) {
    0 => :other_tab(Seed.wrap(rng.next()), rng.chance(0.5))
    1..=3 => :undo
    4..=5 => :write("Lot {rng.below(1000)}")
    else => :press(Control.all[rng.below(Control.all.size)])
  }
}

// Week 2, with a hatched clutch in each of the first two jars.
fn two_jars() -> Game { after([:pair(3, 4), :separate(2), :separate(3), :next_week]) }

fn press_if_there(tab: BrowserTab, control: Control) {
  target = css(match control {
    :stranger => ".collect"
    :care => "#jar-1 .care .lamp:enabled"
    :color => "#jar-1 .sticker button"
    :empty_jar => "#jar-2 .care .icon"
    :next_week => ".calendar .lamp"
  })

  if control == :next_week { wait(1s) }
  if tab.count(target) == 1 { tab.click(target) }
}

// Undo is compared with a plain list of the games that it may go back to.
test "each Undo takes back this tab's last move of the week, and nothing else" {
  var rng = random.new(each(0..12)), undoable = List<Game>()
  tab = open_saved(two_jars())
  for _ in 0..30 {
    before = saved_game(tab)
    match any_step(edit rng) {
      :press(control) => {
        press_if_there(tab, control)
        if saved_game(tab) != before { undoable.push(before) }
        if control == :next_week { undoable.clear() }
      }
      :write(text) => {
        if tab.count(css("#jar-1 input")) == 0 { continue }
        tab.type("Label for jar 1", text)
        tab.press("tab")
        if saved_game(tab) != before { undoable.push(before) }
      }
      :undo => {
        if tab.is_enabled("Undo") { tab.click("Undo") }
        expect saved_game(tab) == (undoable.pop() else before)
      }
      :other_tab(seed, is_heard) => {
        theirs = wander_on(before, seed, 4)
        if theirs == before { continue }
        tab.store(:local, "game", json.encode(theirs), is_heard: is_heard)
        undoable.clear()
      }
    }
  }
}

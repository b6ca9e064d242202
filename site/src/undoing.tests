// Undo is compared with a plain list of the games that it may go back to.
import json
import random
import test_tabs { BrowserTab, css, wait }
import ./rules/game { Game }
import ./rules/luck { Seed }
import ./support/games { after }
import ./support/presses { open_saved }
import ./support/screen { saved_game }
import ./support/wander { wander_on }

with test_tabs

type Control = stranger | care | color | empty_jar | next_week
type Step = press(Control) | write(Text) | undo | other_tab(seed: Seed, is_heard: Bool)

fn any_step(edit rng: random.Rng) -> Step {
  match rng.below(11) {
    0 => :other_tab(Seed.wrap(rng.next()), rng.chance(0.5))
    1..=3 => :undo
    4..=5 => :write("Lot {rng.below(1000)}")
    else => :press(Control.all[rng.below(Control.all.size)])
  }
}

// Week 2, with a hatched clutch in each of the first two jars.
fn two_jars() -> Game { after([:pair(3, 4), :separate(2), :separate(3), :next_week]) }

fn press_if_there(tab: BrowserTab, control: Control) {
  target = css(match control {
    :stranger => ".collect"
    :care => "#jar-1 .care .lamp:enabled"
    :color => "#jar-1 .sticker button"
    :empty_jar => "#jar-2 .care .icon"
    :next_week => ".calendar .lamp"
  })

  if control == :next_week { wait(1s) }
  if tab.count(target) == 1 { tab.click(target) }
}

test "each Undo takes back this tab's last move of the week, and nothing else" {
  var rng = random.new(each(0..12)), undoable = List<Game>()
  tab = open_saved(two_jars())
  for _ in 0..30 {
    before = saved_game(tab)
    match any_step(edit rng) {
      :press(control) => {
        press_if_there(tab, control)
        if saved_game(tab) != before { undoable.push(before) }
        if control == :next_week { undoable.clear() }
      }
      :write(text) => {
        if tab.count(css("#jar-1 input")) == 0 { continue }
        tab.type("Label for jar 1", text)
        tab.press("tab")
        if saved_game(tab) != before { undoable.push(before) }
      }
      :undo => {
        if tab.is_enabled("Undo") { tab.click("Undo") }
        expect saved_game(tab) == (undoable.pop() else before)
      }
      :other_tab(seed, is_heard) => {
        theirs = wander_on(before, seed, 4)
        if theirs == before { continue }
        tab.store(:local, "game", json.encode(theirs), is_heard: is_heard)
        undoable.clear()
      }
    }
  }
}

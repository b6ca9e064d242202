// However a game was played, and wherever, it's kept until the player agrees to leave it.
import json
import test_tabs { BrowserTab, css, open_tab, wait }
import ../rules/game { Game, Move }
import ../rules/stories { Story }
import ../support/games { after }
import ../support/presses { click_all, first_hatching, win }
import ../support/screen { saved_game }
import ../support/wander { wander }

with test_tabs

// Each kind of first move, and then a long game that has been won.
fn played_games() -> List<Game> {
  won = wander(:siblings, 15, 400)
  expect won.winning_clutch() is not none
  first_moves: List<Move> = [:collect, :release(5), :pair(3, 4), :next_week]
  [won] + first_moves.map(move => after([move], from: Game(:siblings, 7)))
}

// The last button on each way to a new tank.
table Exit | button: Str {
  chooser  | "Start: One thread"
  question | "Leave it"
  ending   | "Next tank: One thread"
}

fn open_at(exit: Exit) -> BrowserTab {
  if exit == :ending { return win() }
  tab = if exit == :question { first_hatching() } else { open_tab("/") }
  tab.click("Tanks: The other clutch")
  if exit == :question { tab.click(Exit.chooser.button) }
  tab
}

test "a game that the player hasn't been asked about is never replaced" {
  (exit, is_heard) = (each(Exit.chooser, Exit.question, Exit.ending), each(true, false))
  game = played_games()[each(0..5)]
  tab = open_at(exit)
  tab.store(:local, "game", json.encode(game), is_heard: is_heard)
  if exit == :ending and tab.count(css(".ending")) == 0 {
    click_all(tab, ["Tanks: The other clutch", Exit.chooser.button])
  } else {
    tab.click(exit.button)
  }

  expect saved_game(tab) == game
  tab.click("Leave it")
  expect saved_game(tab).story == :lone_sibling and tab.count(css("dialog")) == 0
}

test "a tank in which nothing has been done is left without a question" {
  tab = open_tab("/")
  game = Game(each(Story.siblings, Story.lone_sibling, Story.grandparents), 7)
  tab.store(:local, "game", json.encode(game))
  click_all(tab, ["Find a stranger", "Undo", "Tanks: {game.story.title}"])
  tab.click("Start over: {game.story.title}")
  expect saved_game(tab).seed != 7 and tab.count(css("dialog")) == 0
}

// Starting tries again until the game that it asked about is the saved one, so that has to end.
test "a tank can be left whatever has become of the storage" {
  (is_full, is_heard) = (each(true, false), each(true, false))
  text: Text? = each(none, some("not a game"), some(json.encode(wander(:siblings, 2, 20))))
  tab = first_hatching()
  tab.store(:local, "game", text, is_heard: is_heard)
  tab.set_storage_full(is_full)
  wait(1s)
  click_all(tab, ["Next week", "Tanks: The other clutch", "Start: One thread", "Leave it"])
  expect tab.is_visible("Tanks: One thread") and tab.count(css("dialog")) == 0
}

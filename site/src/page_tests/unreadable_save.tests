// A saved game that can't be read is never replaced without the player being told.
import test_tabs { BrowserTab, css, open_tab, wait }
import ../support/presses { click_all, first_hatching, left_hatching, win }
import ../support/screen { saved_game }

with test_tabs

const message = "Your saved game couldn't be read, so the first tank has been opened."

// Cuts the saved game off halfway, reloads, and gives the text that's left.
fn cut_save(tab: BrowserTab) -> Text {
  whole = tab.stored(:local, "game") else panic("a game has been saved")
  half: Text = whole.first_bytes(whole.size / 2)
  tab.store(:local, "game", half, is_heard: false)
  tab.reload()
  half
}

test "the page says that it couldn't read the game, until a move is made" {
  tab = left_hatching()
  half = cut_save(tab)
  expect tab.texts(css(".week")) == ["Week 1"] and tab.is_visible("Tanks: The other clutch")
  expect tab.is_visible(message) and tab.texts(css(".tally")) == ["3/6"]

  // None of these is a move.
  click_all(tab, ["Aster", "Hints"])
  wait(20s)
  expect tab.is_visible(message)
  tab.reload()
  expect tab.is_visible(message) and tab.stored(:local, "game") == half

  tab.click("Find a stranger")
  expect not tab.is_visible(message)
  tab.reload()
  expect not tab.is_visible(message) and tab.stored(:local, "game.unread") == half
}

test "a message that's dismissed stays away, and the unread text and the best week are kept" {
  tab = win()
  half = cut_save(tab)
  tab.click("Dismiss")
  expect not tab.is_visible(message)
  tab.reload()
  expect not tab.is_visible(message) and tab.stored(:local, "game.unread") == half
  tab.click("Tanks: The other clutch")
  expect tab.texts(css(".tanks .badge")) == ["Best: a mate in week 5"]
}

test "neither a first visit nor a sound game gets the message" {
  tab = open_tab("/")
  expect not tab.is_visible(message)
  tab.click("Next week")
  tab.reload()
  expect not tab.is_visible(message)
}

fn saving_steps() -> List<List<Text>> {
  [["Next week"], ["Find a stranger"], ["Tanks: The other clutch", "Start: One thread"]]
}

test "the message goes with the next step, even if that can't be saved" {
  (steps, is_full) = ((saving_steps() + [["Dismiss"]])[each(0..4)], each(true, false))
  tab = open_tab("/")
  tab.store(:local, "game", "not a game")
  expect tab.is_visible(message)
  tab.set_storage_full(is_full)
  click_all(tab, steps)
  expect not tab.is_visible(message)
  expect tab.stored(:local, if is_full { "game" } else { "game.unread" }) == "not a game"
}

test "a tab that's open when the save is damaged tells of it, by the time that it saves" {
  (steps, is_heard) = ((saving_steps() + [["Undo"]])[each(0..4)], each(true, false))
  tab = open_tab("/")
  click_all(tab, ["Clover", "Release"])
  tab.store(:local, "game", "not a game", is_heard: is_heard)
  other_message = "Your saved game couldn't be read, so the one in this tab takes its place."
  expect tab.is_visible(other_message) == is_heard and tab.count(css(".resident")) == 3
  click_all(tab, steps)
  if tab.is_visible("Leave it") { tab.click("Leave it") }
  expect tab.is_visible(other_message) == not is_heard and not tab.is_visible(message)
  expect tab.stored(:local, "game.unread") == "not a game"
}

test "dismissing the message doesn't wipe out what another tab has played since" {
  tab = first_hatching()
  played = tab.stored(:local, "game")
  _ = cut_save(tab)
  tab.store(:local, "game", played, is_heard: false)
  tab.click("Dismiss")
  expect saved_game(tab).week == 2 and tab.texts(css(".week")) == ["Week 2"]
}

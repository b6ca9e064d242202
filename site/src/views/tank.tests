import test_tabs { BrowserTab, css, open_tab, wait }
import ../rules/game { Game }
import ../support/games { inbred_game, own_game, play_all }
import ../support/presses { open_saved }

with test_tabs

fn expect_tags_to_fit(tab: BrowserTab) {
  wait(1s)
  (glass, tags) =
    (tab.bounding_box(css(".tank > .glass")), tab.bounding_boxes(css(".resident .tag")))
  for tag in tags {
    expect tags.count(other => other.overlaps(tag)) == 1
    expect glass.x <= tag.x and tag.x + tag.width <= glass.x + glass.width
    expect tag.y + tag.height <= glass.y + glass.height
  }

  expect not tab.overflows_horizontally(css("html"))
}

test "on a phone, the first game's tags give their odds, and its empty jars take little room" {
  tab = open_tab("/")
  tab.resize(390, 800)
  expect tab.texts(css(".resident[aria-label=Lefty] .odds")) == ["LL 14%"]
  expect tab.texts(css(".resident[aria-label=Clover] .odds")) == ["LL 3%"]
  expect_tags_to_fit(tab)
  expect tab.bounding_box(css(".shelf")).height < 200.0
}

// A tank that's full of strangers with long names, such as "Juniper 2".
fn late_strangers(take game: Game = Game(:siblings, 1)) -> Game {
  for _ in 0..60 {
    if game.residents().size == 8 { play_all(edit game, [:release(game.residents()[1])]) }
    play_all(edit game, [:collect, :next_week])
  }

  game
}

test "a full tank's tags give the same odds in any window, and keep apart" {
  set_time_limit(120s)
  tab = open_saved(each(inbred_game(5, 12), late_strangers()))
  odds = tab.texts(css(".resident .odds"))
  expect tab.count(css(".resident")) == 8 and odds.size >= 4
  for width in [360, 390, 640, 641, 800, 801, 1021, 1240, 1241] {
    tab.resize(width, 700)
    expect tab.texts(css(".resident .odds")) == odds
    expect_tags_to_fit(tab)
  }
}

test "a full tank's tags show their guesses in any window, and keep apart" {
  set_time_limit(120s)
  var game = late_strangers(own_game())
  for id in game.residents() { game.pencil(id, :both_right) }
  tab = open_saved(game)
  for width in [360, 640, 641, 801, 1021, 1241] {
    tab.resize(width, 700)
    expect tab.texts(css(".resident .guess")) == List<Text>.filled(8, "RR")
    expect_tags_to_fit(tab)
  }
}

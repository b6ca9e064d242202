// A family that's too tangled for odds gets no hints, and the player is told why.
import test_tabs { BrowserTab, css }
import ../rules/game { Game }
import ../rules/looks { name_of }
import ../support/busy { busy_until }
import ../support/games { own_game, play_all }
import ../support/presses { click_all, open_saved }
import ../support/screen { saved_game }

with test_tabs

const tangle =
  "This family is too tangled for odds, so there are no hints, and no warning if the L is lost."

const lost = "The L may have been lost. Strangers can bring it back, but starting the tank over is likely to be quicker."

fn busy_game(week: Int) -> Game { busy_until(Game(:siblings, 1), week) }

// All that the keeper's note has under the news.
fn advice_in(tab: BrowserTab) -> List<Text> { tab.texts(css(".note p:not(.news), .note button")) }

fn jars_without_odds(tab: BrowserTab) -> Int {
  tab.count(css(".chance"), showing: "too tangled to say")
}

test "while the busy game has its odds, there's a hint, and later the warning" {
  early = open_saved(busy_game(11))
  expect early.count(css(".hint")) == 1 and advice_in(early).size == 1
  early.close()
  expect advice_in(open_saved(busy_game(15))) == [lost, "Start over"]
}

test "once one jar or all has no odds, the note says so, with Hints on or off and after a reload" {
  set_time_limit(120s)
  (week, jars) = each((16, 1), (20, 4))
  tab = open_saved(busy_game(week))
  expect jars_without_odds(tab) == jars and tab.is_checked("Hints")
  expect advice_in(tab) == [tangle, "Start over"]
  tab.click("Hints")
  expect advice_in(tab) == [tangle, "Start over"]
  tab.reload()
  expect advice_in(tab) == [tangle, "Start over"] and not tab.is_checked("Hints")
}

test "a player who keeps the chart is told of the tangle too" {
  set_time_limit(120s)
  expect advice_in(open_saved(busy_until(own_game(), each(16, 20)))) == [tangle, "Start over"]
}

test "the word of a tangle goes when the odds come back, and its button starts the tank over" {
  set_time_limit(120s)
  game = busy_game(16)
  :jar(jar) = game.broods[game.kept_clutches()[0]].place else panic("it's in a jar")
  tab = open_saved(game)
  tab.click("Empty jar {jar + 1} into the garden")
  expect jars_without_odds(tab) == 0 and advice_in(tab) == [lost, "Start over"]
  tab.click("Undo")
  expect advice_in(tab) == [tangle, "Start over"]
  click_all(tab, ["Start over", "Leave it"])
  expect saved_game(tab).is_untouched() and tab.count(css(".hint")) == 1
}

// With this seed, clutch 68 has just hatched left in week 20.
test "a mate that's on its way gets its hints in a tangled family, with no word of the tangle" {
  set_time_limit(120s)
  var game = busy_until(Game(:siblings, 34), 20)
  play_all(edit game, [:feed(68), :feed(68), :next_week, :release(game.neighbors()[0])])
  :jar(jar) = game.broods[68].place else panic("it's in a jar")
  (mother, mate) = (name_of(game.records().clutches[68].mother), name_of(game.pets.size))
  tab = open_saved(game)
  expect jars_without_odds(tab) == 4
  expect advice_in(tab)
    == ["Lift a snail out of jar {jar + 1} ({mother}'s). Any of them would suit Lefty."]
  tab.click("Lift one out: jar {jar + 1}")
  expect advice_in(tab) == ["Pair Lefty with {mate}. Their shells match!"]
  click_all(tab, ["Lefty", mate, "Pair them", "Stay and find out"])
  epilogue = "Lefty has a mate. Keep breeding to see how their young coil, or choose another tank."
  expect advice_in(tab) == [epilogue]

  // The win is enough, once nothing else coils left.
  click_all(tab, [mate, "Release", "Empty jar {jar + 1} into the garden"])
  expect jars_without_odds(tab) == 3 and advice_in(tab) == [epilogue]
}

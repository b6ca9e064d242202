// A game lasts through a reload, and a save is only believed if it keeps the rules.
import json
import test_tabs { css, open_tab }
import ../rules/family { Family }
import ../rules/game { Game }
import ../rules/luck { Seed }
import ../rules/stories { Story }
import ../support/presses { first_hatching, left_hatching, pair_into_jars }
import ../support/wander { wander }

with test_tabs

test "any game reads back as it was saved" (story: Story, seed: Seed) {
  played = wander(story, seed, 120)
  expect json.try_decode<Game>(json.encode(played)) == played
}

test "the game is still there after a reload" {
  tab = left_hatching()
  tab.type("Label for jar 3", "At last")
  tab.reload()
  expect tab.texts(css(".week")) == ["Week 4"] and tab.value("Label for jar 3") == "At last"
  expect tab.texts(css("#jar-3 .coil")) == ["coils left"]
}

// The first release wrote this, with a clutch in each kind of place.
const first_release_save: Str = embed "first_release_save.json"

test "a game that the first release saved still opens" {
  tab = open_tab("/")
  tab.store(:local, "game", first_release_save)
  tab.reload()
  expect tab.texts(css(".week")) == ["Week 4"] and tab.value("Label for jar 3") == "At last"
  expect tab.texts(css(".resident .name")) == ["Lefty", "Dill", "Aster", "Elm", "Fern", "Clover"]
  expect tab.texts(css(".family"))
    == ["Aster's by Basil", "Jar 2 is empty", "Dill's by Elm", "Elm's by Dill"]
  expect tab.texts(css(".nest h2")) == ["Clover's eggs by Aster"]
}

// Changes the saved text of a game in its second week, and gives the week that the page opens on.
fn week_after_forging(real: Str, forgery: Str) -> List<Text> {
  tab = first_hatching()
  text = tab.stored(:local, "game") else ""
  expect text.contains(real)
  tab.store(:local, "game", text.replace(real, forgery))
  tab.reload()
  tab.texts(css(".week"))
}

test "a saved game that breaks the rules isn't believed" {
  clutch = `"mother":3,"father":4,"coil":`
  expect week_after_forging(clutch + `"right"`, clutch + `"left"`) == ["Week 1"]
}

test "a saved game isn't believed if a pairing's two clutches have different parents" {
  expect week_after_forging(`"mother":4,"father":3`, `"mother":4,"father":5`) == ["Week 1"]
  expect week_after_forging(`"mother":4,"father":3`, `"mother":3,"father":4`) == ["Week 1"]
}

test "a saved game isn't believed if a clutch couldn't have been kept like that" {
  (real, forgery) = each(
    // Eggs in the soil, and eggs that were put outside, are said to have hatched.
    (`"mother":5,"father":3`, `"mother":5,"father":3,"coil":"right"`),
    (`"mother":3,"father":5`, `"mother":3,"father":5,"coil":"right"`),
    // Hatchlings have grown on one leaf, or are from a week that's still to come.
    (`"meals":1,"is_grown":false`, `"meals":1,"is_grown":true`),
    (`"week":4`, `"week":3`),
    // A jar is taken by a clutch with no snails left.
    (`"headcount":4`, `"headcount":0`),
  )
  expect first_release_save.contains(real) and json.try_decode<Game>(first_release_save) is not none
  expect json.try_decode<Game>(first_release_save.replace(real, forgery)) is none
}

// With an R for Mabel and a right-coiled clutch, this family keeps every rule of inheritance.
test "a saved game isn't believed if Lefty coils right" {
  start = Game(:siblings, 1)
  real = json.encode(start.family)
  forgery = real
    .replace(`"coil":"left"`, `"coil":"right"`)
    .replace(`"genes":[{"from_mother":"left"`, `"genes":[{"from_mother":"right"`)
  expect json.try_decode<Family>(forgery) is not none
  expect json.try_decode<Game>(json.encode(start).replace(real, forgery)) is none
}

test "the game goes on when it can't be saved" {
  tab = open_tab("/")
  tab.set_storage_full(true)
  pair_into_jars(tab, "Aster", "Basil")
  tab.click("Next week")
  expect tab.count(css(".hatchling")) == 12
}

// No claim says what a view draws, so these read the page back in games that were played at random.
import test_tabs { BrowserTab, css }
import ../rules/family { real_genes }
import ../rules/game { Game }
import ../rules/genes { Coil }
import ../rules/looks { name_of }
import ../rules/marks { marks }
import ../rules/records { ClutchId, SnailId }
import ../rules/stories { Story }
import ../support/presses { open_saved }
import ../support/screen { on_chart }
import ../support/wander { wander }

with test_tabs

// Worked out from the mother's real genes, and not from the records.
fn true_coil(game: Game, clutch: ClutchId?) -> Coil {
  mother = game.records().clutches[clutch else return :right].mother
  if real_genes(game.family)[mother].has(:right) { :right } else { :left }
}

fn mirror_of(coil: Coil) -> Text {
  if coil == :left { "scale(-1 1)" } else { "scale(1 1)" }
}

fn proved_letters(game: Game, id: SnailId) -> List<Text> {
  marks(game.records())[id].genes().map(gene => Text(gene?.letter else "?"))
}

fn expect_snail(tab: BrowserTab, game: Game, id: SnailId) {
  mirror = mirror_of(true_coil(game, game.records().snails[id].clutch))
  letters = proved_letters(game, id)
  expect tab.attribute(on_chart(name_of(id), part: ".shell-of"), "transform") == mirror
  expect tab.texts(on_chart(name_of(id), part: ".gene")) == letters
  if not game.is_in_tank(id) { return }

  resident = `.resident[aria-label="` + name_of(id) + `"]`
  tab.click(css(resident))
  for place in [resident, Text(".entry header")] {
    expect tab.attribute(css("{place} .snail"), "transform") == mirror
    expect tab.texts(css("{place} .bead")) == letters
  }
}

fn expect_jar(tab: BrowserTab, game: Game, id: ClutchId) {
  :jar(jar) = game.broods[id].place else return
  (clutch, place) = (game.records().clutches[id], "#jar-{jar + 1}")
  expect tab.texts(css("{place} .family"))
    == ["{name_of(clutch.mother)}'s by {name_of(clutch.father)}"]

  coil = true_coil(game, id)
  hatchlings = tab.count(css(place + ` .snail[transform="` + mirror_of(coil) + `"]`))
  if game.has_hatched(id) {
    expect hatchlings == game.broods[id].headcount
    expect tab.texts(css("{place} .coil")) == ["coils {coil.word}"]
  } else {
    expect tab.count(css("{place} .snail, {place} .coil")) == 0
  }
}

// The first of these games has eggs and a left-coiled clutch in its jars, and a mate for Lefty.
test "every shell is drawn as its mother's genes say, with just the genes that are proved" {
  (story, seed) = each((Story.siblings, 15), (Story.lone_sibling, 2), (Story.grandparents, 3))
  game = wander(story, u32(seed), 300)
  tab = open_saved(game)
  tab.click("Show dead ends")
  for id in 0..game.pets.size { expect_snail(tab, game, id) }
  for id in game.kept_clutches() { expect_jar(tab, game, id) }
}

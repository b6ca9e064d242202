import ../support/games { raising }
import ../support/wander { wander_on }
import ./game { Move }
import ./luck { Seed }
import ./marks { marks }
import ./stories { Story, lefty }

// In this seed, Dill (6) and Fern (8) both have two L genes, and so all of their young do.
test "two left-coiled snails with no R between them breed true" {
  var game = Game(:siblings, 1)
  moves = raising(3, 4, 2)
    + [:lift(2), :lift(2), :lift(2), :release(3)]
    + raising(6, 8, 4)
    + [:lift(4), :lift(4), :pair(9, 10), :separate(6), :next_week]
  for move in moves { game.play(move) }
  expect found_in(game, marks(game.records())) == [:carrier, :late]

  game.play(:separate(7))
  game.play(:next_week)
  expect found_in(game, marks(game.records())) == [:carrier, :late, :true_line]
}

// In this seed Aster (3) has two L genes, so one came from Otto (1), who is known to have an R.
test "a carrier counts even if the player never paired it" {
  var game = Game(:siblings, 15)
  for move in [Move.pair(3, 5), :separate(2), :next_week] { game.play(move) }
  chart = marks(game.records())
  expect chart[1].genes() == [:right, :left]
  expect found_in(game, chart) == [:carrier, :late]
}

fn inked_carriers(game: Game) -> Int {
  marks(game.records()).count(mark => mark.genes() == [:right, :left])
}

// The goals that one move has met, as they're worded on the page.
fn goals_met(before: Game, after: Game) -> List<Discovery> {
  (snails, clutches) = (after.records().snails, after.records().clutches)
  var met = List<Discovery>()
  if inked_carriers(after) > inked_carriers(before) { met.push(:carrier) }
  if after.pets[lefty].paired_in != before.pets[lefty].paired_in { met.push(:mate) }
  for id in before.kept_clutches() {
    if before.has_hatched(id) { continue }
    coil = clutches[id].coil else continue
    (shell, twin) = (snails[clutches[id].mother].coil, clutches[id ^ 1].coil)
    if shell != coil {
      met.push(if coil == :left { :late } else { :throwback })
    }

    if twin is not none and twin != coil { met.push(:two_coils) }
    if shell == :left and coil == :left and twin == :left { met.push(:true_line) }
  }

  met
}

test "each discovery is found by the move that first meets its goal" {
  (story, seed) = (each(Story.siblings, Story.lone_sibling, Story.grandparents), each(0..30))
  var game = Game(story, Seed(seed)), met = List<Discovery>()
  for turn in 0..300 {
    next = wander_on(game, Seed(1000 * seed + turn), 1)
    if next == game { continue }
    met.append(goals_met(game, next))
    game = next
    expect found_in(game, marks(game.records())) == Discovery.all.filter(it => met.has(it))
  }
}

import ./game { Move }
import ./marks { marks }

// In this seed, Dill (6) and Fern (8) both have two L genes, and so all of their young do.
test "two left-coiled snails with no R between them breed true" {
  var game = Game(:siblings, 1)
  moves = raising(3, 4, 2)
    + [:lift(2), :lift(2), :lift(2), :release(3)]
    + raising(6, 8, 4)
    + [:lift(4), :lift(4), :pair(9, 10), :separate(6), :next_week]
  for move in moves { game.play(move) }
  expect found_in(game, marks(game.records())) == [:carrier, :late]

  game.play(:separate(7))
  game.play(:next_week)
  expect found_in(game, marks(game.records())) == [:carrier, :late, :true_line]
}

// In this seed Aster (3) has two L genes, so one came from Otto (1), who is known to have an R.
test "a carrier counts even if the player never paired it" {
  var game = Game(:siblings, 15)
  for move in [Move.pair(3, 5), :separate(2), :next_week] { game.play(move) }
  chart = marks(game.records())
  expect chart[1].genes() == [:right, :left]
  expect found_in(game, chart) == [:carrier, :late]
}

// Pairs two snails, and grows up the first of their clutches.
fn raising(mother: Size, father: Size, clutch: ClutchId) -> List<Move> {
  [
    :pair(mother, father),
    :separate(clutch),
    :put_outside(clutch + 1),
    :next_week,
    :feed(clutch),
    :feed(clutch),
    :next_week,
  ]
}

// Games for tests to start from, which are played without the page. In the first tank, snails 0 to
// 5 are Mabel, Otto, their young Lefty, Aster and Basil, and a stranger called Clover. Clutches 0
// and 1 are from before the game.
import random
import ../rules/game { Game, Move }
import ../rules/luck { Seed }
import ../rules/records { ClutchId, SnailId }
import ../rules/stories { Story }

pub fn play_all(edit game: Game, moves: [Move]) {
  for move in moves {
    game.play(move) catch _ { panic("a move was refused") }
  }
}

// Unless another is given, this starts from everyone's first game.
pub fn after(moves: [Move], take from: Game = Game(:siblings, 1)) -> Game {
  play_all(edit from, moves)
  from
}

// The moves that pair two snails and grow up the mother's clutch, whose number will be `clutch`.
pub fn raising(mother: SnailId, father: SnailId, clutch: ClutchId) -> List<Move> {
  [
    :pair(mother, father), :separate(clutch), :put_outside(clutch + 1), :next_week,
    :feed(clutch), :feed(clutch), :next_week,
  ]
}

// A new game in which the player keeps the chart.
pub fn own_game(story: Story = :siblings, seed: Seed = 1) -> Game {
  var game = Game(story, seed)
  game.take_chart()
  game
}

// Dill (6) is the only snail lifted from clutch 2, and Elm (7) the only one from Dill's, which is
// clutch 4 and hatched left. Both clutches are still in their jars.
pub fn with_dill_alone() -> Game {
  after(raising(3, 4, 2) + [:lift(2)] + raising(6, 3, 4) + [:lift(4)], from: own_game())
}

// A game in which two snails of each generation have been paired for the next.
pub fn deep_game(generations: Int) -> Game {
  var game = Game(:siblings, 1), couple: (SnailId, SnailId) = (3, 4)
  for _ in 0..generations {
    (clutch, snail) = (game.broods.size, game.pets.size)
    play_all(edit game, raising(couple.0, couple.1, clutch) + [:lift(clutch), :lift(clutch)])
    play_all(edit game, [:put_outside(clutch), :release(couple.0), :release(couple.1)])
    couple = (snail, snail + 1)
  }

  game
}

// A game in which a full tank has been interbred at random, one new snail at a time.
pub fn inbred_game(seed: Seed, rounds: Int) -> Game {
  var game = Game(:siblings, seed), rng = random.new(seed)
  for _ in 0..rounds {
    neighbors = game.neighbors()
    [one, other] = rng.sample(neighbors, 2) else panic("there are always two neighbors")
    if game.refusal(:pair(one, other)) is not none { continue }
    clutch = game.broods.size
    play_all(edit game, raising(one, other, clutch))
    if neighbors.size == 7 { play_all(edit game, [:release(neighbors[0])]) }
    play_all(edit game, [:lift(clutch), :put_outside(clutch)])
  }

  game
}

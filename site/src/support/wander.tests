// Games that are played at random, for other tests.
import random
import ../rules/game { Game, Move }
import ../rules/luck { Seed }
import ../rules/stories { Story }

pub fn wander(story: Story, seed: Seed, tries: Int) -> Game {
  wander_on(Game(story, seed), seed, tries)
}

pub fn wander_on(take game: Game, seed: Seed, tries: Int) -> Game {
  var rng = random.new(seed)
  for _ in 0..tries {
    // Many of the moves are refused, which leaves the game as it was.
    game.play(any_move(game, edit rng)) catch _ {}
  }

  game
}

fn any_move(game: Game, edit rng: random.Rng) -> Move {
  snails = game.residents()
  (one, other) = (snails[rng.below(snails.size)], snails[rng.below(snails.size)])
  clutch = rng.choice(game.kept_clutches()) else 0
  match rng.below(16) {
    0..=2 => :pair(one, other)
    3..=5 => :separate(clutch)
    6..=8 => :feed(clutch)
    9..=10 => :lift(clutch)
    11 => :put_outside(clutch)
    12 => if snails.size > 5 { :release(one) } else { :collect }
    else => :next_week
  }
}

// The games of a keeper who pairs twice a week, and so soon tangles the family.
import ../rules/game { Game, Move }
import ./games { play_all }

// Plays on to the start of `week`.
pub fn busy_until(take game: Game, week: Int) -> Game {
  while game.week < week {
    for id in game.kept_clutches() { tend_jar(edit game, id) }
    pair_off(edit game, 0, 2)
    pair_off(edit game, 3, 5)
    play_all(edit game, [:next_week])
  }

  game
}

fn tend_jar(edit game: Game, id: Size) {
  if not game.broods[id].is_grown {
    while game.refusal(:feed(id)) is none { play_all(edit game, [:feed(id)]) }
    return
  }

  for _ in 0..2 {
    if game.refusal(:lift(id)) == :tank_is_full {
      play_all(edit game, [:release(game.neighbors()[0])])
    }

    play_all(edit game, [:lift(id)])
  }

  play_all(edit game, [:put_outside(id)])
}

fn pair_off(edit game: Game, older: Int, younger: Int) {
  (some(one), some(other)) =
    (game.neighbors().get(older), game.neighbors().get(younger)) else return
  if game.refusal(:pair(one, other)) is not none { return }
  eggs = game.broods.size
  play_all(edit game, [:pair(one, other)])
  care: Move = if game.refusal(:separate(eggs)) is none {
    :separate(eggs)
  } else {
    :put_outside(eggs)
  }

  play_all(edit game, [care, :put_outside(eggs + 1)])
}

// Whether hints can be given, or the player has to be warned instead. Like the adviser, this goes
// by the odds.
import ./game { Game }
import ./odds
import ./records { Parents }
import ./stories { lefty }

// A stranger passes on an L one time in six.
const cold_trail = 0.22

// There are hints only while it's fair. It's cold when nothing that's being kept is much likelier
// than a stranger to pass on an L, and tangled when the odds that would tell are missing.
pub type Outlook = fair | cold | tangled

pub fn outlook(game: Game) -> Outlook {
  // Neither a hint nor the warning is ever given blind.
  claim if result == :fair { has_all_odds(game) or needs_no_odds(game) }
  claim if result == :cold { has_all_odds(game) }

  // The player is told of a tangle exactly when it's in the way.
  claim (result == :tangled) == not (has_all_odds(game) or needs_no_odds(game))

  if game.winning_clutch() is not none or has_mate_coming(game) { return :fair }
  snails = game.neighbors().map(id => odds.of_snail(game.records(), id))
  kept = snails + game.kept_clutches().map(id => odds.of_clutch(game.records(), id))
  if kept.any(it => it is none) { return :tangled }
  is_cold = kept.all(it => it is some(known) and known.passes_left() < cold_trail)
  if is_cold { :cold } else { :fair }
}

fn has_mate_coming(game: Game) -> Bool {
  not game.mates().is_empty()
    or game.kept_clutches().any(id => game.records().clutches[id].coil == :left)
}

// There are odds for each of Lefty's neighbors, and for each clutch in the soil or a jar.
spec fn has_all_odds(game: Game) -> Bool {
  every id, pet in game.pets {
    if id != lefty and pet.spot is not none { odds.of_snail(game.records(), id) is not none }
  }
    and every id, clutch in game.records().clutches {
      parents = Parents { mother: clutch.mother, father: clutch.father }
      if game.broods[id].place != :garden { odds.of_young(game.records(), parents) is not none }
    }
}

// The game is won, or something that's being kept would suit Lefty.
spec fn needs_no_odds(game: Game) -> Bool {
  game.winning_clutch() is not none
    or any id, snail in game.records().snails {
      id != lefty and game.pets[id].spot is not none and snail.coil == :left
    }
    or any id, clutch in game.records().clutches {
      game.broods[id].place != :garden and clutch.coil == :left
    }
}

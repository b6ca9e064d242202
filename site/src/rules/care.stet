// The rules of the tank, as the claims in game.stet hold each move to them. None of this is run,
// and it's written apart from the moves so that one slip can't change both.
import ./game { Game, Move }
import ./stories { lefty }
import ./tank { Brood, Week, free_jar, free_spot }

// When each move can be made.
pub spec fn allows(game: Game, move: Move) -> Bool {
  (pets, broods, records) = (game.pets, game.broods, game.family.records)
  has_room = free_spot(pets) is not none
  match move {
    // Two snails that coil the same way always mate, if they're free to and the soil is clear.
    :pair(one, other) => pets.get(one)?.spot is not none
      and pets.get(other)?.spot is not none
      and one != other
      and records.snails[one].coil == records.snails[other].coil
      and pets[one].paired_in != game.week
      and pets[other].paired_in != game.week
      and every brood in broods { brood.place != :soil }
    :separate(id) => broods.get(id)?.place == :soil and free_jar(broods) is not none
    :relabel(id, _) => broods.get(id)?.place is some(:jar(_))
    :feed(id) => broods.get(id)?.place is some(:jar(_))
      and records.clutches[id].coil is not none
      and broods[id].meals < 2
      and game.leaves > 0
    :lift(id) => broods.get(id)?.place is some(:jar(_)) and broods[id].is_grown and has_room
    :put_outside(id) => broods.get(id)?.place is some(:soil | :jar(_))
    :release(id) => pets.get(id)?.spot is not none and id != lefty
    :collect => has_room and not game.has_collected
    :next_week => true
  }
}

// Each week brings three leaves and one search of the garden, which only their own moves use up.
pub spec fn keeps_calendar(before: Game, after: Game, move: Move) -> Bool {
  if move == :next_week {
    after.week == before.week + 1 and after.leaves == 3 and not after.has_collected
  } else {
    after.week == before.week
      and after.leaves == before.leaves - (if move is :feed(_) { 1 } else { 0 })
      and after.has_collected == (before.has_collected or move == :collect)
  }
}

// A snail keeps its spot until it's released, and a pairing is noted for just its two snails. A
// newcomer is in the tank, and free to pair.
pub spec fn keeps_pets(before: Game, after: Game, move: Move) -> Bool {
  every id, pet in after.pets {
    match before.pets.get(id) {
      none => pet.spot is not none and pet.paired_in < after.week
      some(was) => {
        pairs = move is :pair(one, other) and (id == one or id == other)
        pet.spot == (if move == :release(id) { none } else { was.spot })
          and pet.paired_in == (if pairs { after.week } else { was.paired_in })
      }
    }
  }
}

// A clutch begins as six eggs in the soil. After that, it's only changed by a move that names it,
// or by the end of a week that it spent in a jar.
pub spec fn keeps_broods(before: Game, after: Game, move: Move) -> Bool {
  every id, brood in after.broods {
    match before.broods.get(id) {
      none => move is :pair(_, _)
        and brood.place == :soil
        and brood.laid_in == after.week
        and brood.headcount == 6
      some(was) => match move {
        :separate(named) if named == id => brood.place is :jar(_)
          and brood == Brood { ..was, place: brood.place }
        :relabel(named, label) if named == id => brood == Brood { ..was, label }
        :feed(named) if named == id => brood.meals == was.meals + 1
          and brood == Brood { ..was, meals: brood.meals }
        :lift(named) if named == id => {
          place = if was.headcount == 1 { :garden } else { was.place }
          brood.headcount == was.headcount - 1
            and brood == Brood { ..was, place, headcount: brood.headcount }
        }
        :put_outside(named) if named == id => brood == Brood { ..was, place: :garden }
        :next_week if was.place is :jar(_) => brood == after_week_in_jar(was, after.week)
        else => brood == was
      }
    }
  }
}

// Eggs hatch, and hatchlings that have had two leaves grow up.
pub spec fn after_week_in_jar(brood: Brood, new_week: Week) -> Brood {
  if brood.hatched_in == 0 { return Brood { ..brood, hatched_in: new_week } }
  Brood { ..brood, is_grown: brood.meals == 2 }
}

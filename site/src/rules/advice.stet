// What an old hand would do next. It goes by the odds, and so knows no more than the player does.
import ./game { Game, Move }
import ./odds { Odds }
import ./records { ClutchId, Parents, SnailId }
import ./stories { lefty }
import ./tank

// A snail that's less likely than this to have two L genes isn't worth a jar to find out.
const worth_testing = 0.05

// Two scores that are closer than this differ only by rounding.
const margin = 0.001

// A snail, or a clutch, with the odds for its genes.
data Prospect { id: Size, odds: Odds? }

// An L to pass on is good, and a chance of laying left at once is better.
fn Prospect.score(self) -> F64 {
  @odds.map(it => it.passes_left() + 2.0 * it.two_lefts) else 0.0
}

fn Prospect.beats(self, other: Prospect) -> Bool { @score() > other.score() + margin }

fn Prospect.is_worth_testing(self) -> Bool { (@odds?.two_lefts else 0.0) >= worth_testing }

// Each list has its most promising first.
data Survey { neighbors: List<Prospect>, jars: List<Prospect>, hatched: List<Prospect> }

// The move is never one that would be refused.
pub fn advise(game: Game) -> Move {
  claim game.refusal(result) is none

  // A win is never passed up.
  claim if any mate in 0..game.pets.size { game.refusal(:pair(lefty, mate)) is none } {
    result is :pair(one, _) and one == lefty
  }

  // The player is never left waiting for nothing.
  claim if result == :next_week { is_worth_waiting(game) }

  if free_mate(game) is some(mate) { return court(game, mate) }
  seen = survey(game)
  move = best_idea(game, seen)
  if move != :next_week or is_worth_waiting(game) { return move }

  // Nothing looks better than what's there, and waiting won't help. So bring in a new snail.
  if game.refusal(:collect) is none { return :collect }
  :release(seen.neighbors.last()?.id else panic("the tank is full"))
}

fn best_idea(game: Game, seen: Survey) -> Move {
  claim game.refusal(result) is none

  ideas = [
    raise_mate(game, seen),
    wait_for_mate(game),
    clear_soil(game, seen),
    raise_best(game, seen),
    seek_stranger(game, seen),
    pair_best(game, seen),
  ]
  for idea in ideas {
    if idea is some(move) and game.refusal(move) is none { return move }
  }

  :next_week
}

// Whether the end of the week would hatch or grow a clutch, or give back something that's used up.
fn is_worth_waiting(game: Game) -> Bool {
  game.has_collected
    or game.leaves < tank.leaves_a_week
    or game.pets.any(pet => pet.paired_in == game.week)
    or any id, brood in game.broods {
      is_growing = brood.meals == tank.meals_to_grow and not brood.is_grown
      game.is_in_jar(id) and (is_growing or not game.has_hatched(id))
    }
}

fn survey(game: Game) -> Survey {
  claim every neighbor in result.neighbors { neighbor.id != lefty and game.is_in_tank(neighbor.id) }

  neighbors = game.neighbors().map(id => snail_prospect(game, id))
  best_fed_first =
    game.kept_clutches().filter(id => game.is_in_jar(id)).sorted_by(id => -game.broods[id].meals)
  jars = best_first(best_fed_first.map(id => clutch_prospect(game, id)))
  Survey {
    neighbors: best_first(neighbors),
    jars,
    hatched: jars.filter(it => game.has_hatched(it.id)),
  }
}

fn snail_prospect(game: Game, id: SnailId) -> Prospect {
  Prospect { id, odds: odds.of_snail(game.records(), id) }
}

fn clutch_prospect(game: Game, id: ClutchId) -> Prospect {
  Prospect { id, odds: odds.of_clutch(game.records(), id) }
}

fn best_first(prospects: [Prospect]) -> List<Prospect> {
  prospects.sorted_by(it => -(it.score() / margin).round())
}

// A snail that Lefty could pair with this week, once the soil is clear.
pub fn free_mate(game: Game) -> SnailId? {
  if game.pets[lefty].paired_in == game.week { return none }
  game.mates().first_where(id => game.pets[id].paired_in != game.week)
}

fn court(game: Game, mate: SnailId) -> Move {
  eggs = game.broods.find_where(brood => brood.place == :soil) else return :pair(lefty, mate)
  :put_outside(eggs)
}

// Once a clutch has hatched left, nothing else matters.
fn raise_mate(game: Game, seen: Survey) -> Move? {
  clutches = game.records().clutches
  lucky = try game.kept_clutches()
    .filter(id => clutches[id].coil == :left)
    .min_by(id => (not game.broods[id].is_grown, -game.broods[id].meals))
  if game.refusal(:lift(lucky)) == :tank_is_full { return :release(try seen.neighbors.last()?.id) }
  [Move.lift(lucky), :feed(lucky), :next_week].first_where(move => game.refusal(move) is none)
}

// A mate that has paired this week will be free in the next.
fn wait_for_mate(game: Game) -> Move? {
  if game.mates().is_empty() { none } else { :next_week }
}

// A clutch is worth a jar if it tests its mother, or else if no jar has anything as good.
fn clear_soil(game: Game, seen: Survey) -> Move? {
  eggs = clutch_prospect(game, try game.clutches_in(:soil).first())
  mother = snail_prospect(game, game.records().clutches[eggs.id].mother)
  if not mother.is_worth_testing() and not seen.jars.all(jar => eggs.beats(jar)) {
    return :put_outside(eggs.id)
  }

  if game.refusal(:separate(eggs.id)) is none { return :separate(eggs.id) }
  :put_outside(try seen.hatched.last()?.id)
}

fn raise_best(game: Game, seen: Survey) -> Move? {
  best = try seen.hatched.first()
  if not game.broods[best.id].is_grown { return :feed(best.id) }
  if game.refusal(:lift(best.id)) is none { return :lift(best.id) }

  // Filling the tank from one clutch would stake everything on its two parents.
  if seen.neighbors.count(it => not best.beats(it)) >= 4 { return none }
  worst = try seen.neighbors.last()
  :release(worst.id)
}

// When the line has run thin, a snail from the garden is a better bet than what's in the tank.
fn seek_stranger(game: Game, seen: Survey) -> Move? {
  stranger = Prospect { id: game.pets.size, odds: odds.in_garden }
  if game.has_collected or seen.neighbors.count(it => not stranger.beats(it)) >= 3 { return none }
  if game.refusal(:collect) is none { :collect } else { :release(try seen.neighbors.last()?.id) }
}

// The likeliest snail is tested with the next likeliest. If none is worth it, the couple whose
// young look best is paired, so long as they look better than what's in the jars.
fn pair_best(game: Game, seen: Survey) -> Move? {
  free = seen.neighbors.filter(it => game.pets[it.id].paired_in != game.week)
  [one, other, ..] = free else return none
  jars_of_eggs = seen.jars.size - seen.hatched.size
  if jars_of_eggs > tank.jar_count - 2 { return none }
  if one.is_worth_testing() and other.is_worth_testing() { return :pair(one.id, other.id) }

  matches = free[1..].map(partner => Prospect {
    id: partner.id,
    odds: odds.of_young(game.records(), Parents { mother: one.id, father: partner.id }),
  })

  best = try best_first(matches).first()
  if one.is_worth_testing() or seen.jars.all(jar => best.beats(jar)) {
    :pair(one.id, best.id)
  } else {
    none
  }
}

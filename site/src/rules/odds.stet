// What the keeper may write in pencil: how likely each pair of genes is, given the records.
import ./records { ClutchId, Parents, Records, SnailId }
import ./weights { Weights, weigh }

// In the garden, one gene in this many is an L.
pub const garden_rarity = 6

// A table over this many snails has about 20,000 weights, which is still quick.
const most_tangled = 9

// The three chances add up to 1.
pub data Odds { no_left: F64, one_left: F64, two_lefts: F64 }

// The chance that the snail passes an L to any one of its young.
pub fn Odds.passes_left(self) -> F64 { @two_lefts + @one_left / 2.0 }

// The odds for a stranger, of whom nothing is known.
pub const in_garden = odds_of(garden_weights)

const garden_weights: List<F64> = draw(1.0 / F64(garden_rarity), 1.0 / F64(garden_rarity))

// This is none if the family is too inbred to work out quickly.
pub fn of_snail(records: Records, id: SnailId) -> Odds? { solve(facts(records), id) }

// The odds for one egg of these parents, whether or not they've paired yet.
pub fn of_young(records: Records, parents: Parents) -> Odds? {
  egg = records.snails.size
  solve(facts(records) + [inheritance(egg, parents)], egg)
}

// The odds for any one snail that may be lifted from a clutch.
pub fn of_clutch(records: Records, id: ClutchId) -> Odds? {
  of_young(records, records.clutches[id].parents())
}

fn solve(take tables: List<Weights>, id: SnailId) -> Odds? {
  odds_of(try weigh(tables, id, most_tangled))
}

fn odds_of(weights: [F64]) -> Odds {
  // A chance can come so near to 1 that it would be rounded to it.
  limit = if weights.count(weight => weight > 0.0) > 1 { 1.0 - 1e-12 } else { 1.0 }
  chances = weights.map(weight => min(weight / weights.sum(), limit))
  Odds { no_left: chances[0], one_left: chances[1], two_lefts: chances[2] }
}

fn facts(records: Records) -> List<Weights> {
  var tables = List<Weights>()
  for id in 0..records.snails.size {
    tables.push(match records.parents(id) {
      some(parents) => inheritance(id, parents)
      none => Weights { snails: [id], values: garden_weights }
    })
  }

  for clutch in records.clutches {
    coil = clutch.coil else continue
    values: List<F64> = if coil == :left { [0.0, 0.0, 1.0] } else { [1.0, 1.0, 0.0] }
    tables.push(Weights { snails: [clutch.mother], values })
  }

  tables
}

fn inheritance(child: SnailId, parents: Parents) -> Weights {
  Weights { snails: [child, parents.mother, parents.father], values: mendel_weights }
}

// The chance that a parent passes on an L, by how many it has.
const passing_chances = [0.0, 0.5, 1.0]

const mendel_weights: List<F64> =
  passing_chances.flat_map(his => { passing_chances.flat_map(hers => draw(hers, his)) })

// The chances of 0, 1 and 2 L genes, given the chance that each of the two is an L.
fn draw(first: F64, second: F64) -> List<F64> {
  [(1.0 - first) * (1.0 - second), first * (1.0 - second) + (1.0 - first) * second, first * second]
}

// A chance as the page writes it. Rounding never makes a mere likelihood look certain.
pub fn percent(chance: F64) -> Text {
  whole = (chance * 100.0).round()
  if whole == 0.0 and chance > 0.0 { return "<1%" }
  if whole == 100.0 and chance < 1.0 { return ">99%" }
  "{whole.to_fixed(0)}%"
}

// The three tanks, and how each begins. In all of them, Lefty's mother had two L genes, and the
// same pairing gave a second, right-coiled clutch. Each has an L among Lefty's neighbors.
import random
import ./family { Family }
import ./genes { Coil, both_left }
import ./luck { Seed }
import ./records { Clutch, ClutchId, Records, SnailId }
import ./tank { spot_count }

pub table Story | title: Str          | blurb: Str {
  siblings      | "The other clutch"  | "Two snails from Lefty's parents' other clutch share the tank."
  lone_sibling  | "One thread"        | "Only one of Lefty's kin remains, among strangers."
  grandparents  | "Four grandparents" | "A snail once laid left, and got away. All that you have is its grandparents."
}

pub fn Story.next(self) -> Story? { Story.all.get(Int(self) + 1) }

// Lefty is recorded just after its two parents.
pub const leftys_mother: SnailId = 0
pub const lefty: SnailId = 2

pub data Opening { family: Family, neighbors: List<SnailId> }

// The genes are drawn again until they fit the story, so that the odds that the page works out
// from the records are the true ones.
pub fn opening(story: Story, seed: Seed) -> Opening {
  claim is_lefty_alone(result.family.records) and has_carrier(result.family, result.neighbors)

  var rng = random.new(seed)
  loop {
    var past = Past { family: Family(), seed: Seed.wrap(rng.next()) }
    neighbors = past.tell(story) else continue
    return Opening { family: past.family, neighbors }
  }
}

// Whether Lefty is the one snail on record that coils left, and so has never paired.
pub spec fn is_lefty_alone(records: Records) -> Bool {
  lefty < records.snails.size
    and every id, snail in records.snails { (snail.coil == :left) == (id == lefty) }
}

// Whether one of these neighbors has an L to pass on, from which a mate could be bred.
spec fn has_carrier(family: Family, neighbors: [SnailId]) -> Bool {
  neighbors.size < spot_count and any id in neighbors {
    id != lefty and id < family.true_genes().size and family.true_genes()[id].has(:left)
  }
}

type Past { family: Family, seed: Seed }

// Gives Lefty's neighbors, or none if a clutch didn't hatch as the story says.
fn Past.tell(edit self, story: Story) -> List<SnailId>? {
  proved require @family.records.snails.is_empty() and @family.records.clutches.is_empty()
  claim if result is some(neighbors) {
    is_lefty_alone(@family.records) and has_carrier(@family, neighbors)
  }

  (hers, his) = try @pair(@family.adopt(both_left), @find_stranger(), (:left, :right))
  _ = @raise(hers)
  match story {
    :siblings => [@raise(his), @raise(his), @find_stranger()]
    :lone_sibling => [@raise(his), @find_stranger(), @find_stranger()]
    :grandparents => @tell_of_grandparents(his)
  }
}

// The snail that got away had an L from each side, so each couple has a carrier in it.
fn Past.tell_of_grandparents(edit self, kin: ClutchId) -> List<SnailId>? {
  proved require @family.records.clutches.get(kin)?.coil == :right
  proved require is_lefty_alone(@family.records)
  claim if result is some(neighbors) {
    is_lefty_alone(@family.records) and has_carrier(@family, neighbors)
  }

  (first, _) = try @pair(@raise(kin), @find_stranger(), (:right, :right))
  (second, _) = try @pair(@raise(kin), @find_stranger(), (:right, :right))
  elders: List<SnailId> = [@raise(first), @raise(first), @raise(second), @raise(second)]
  (one_side, _) = try @pair(elders[0], elders[2], (:right, :right))
  (other_side, _) = try @pair(elders[1], elders[3], (:right, :right))
  mother = @raise(one_side)
  (clutch, _) = try @pair(mother, @raise(other_side), (:right, :right))
  runaway = @raise(clutch)
  _ = try @pair(runaway, @find_stranger(), (:left, :right))

  // Its L is traced back through its mother to one of her parents.
  spec genes = @family.true_genes()
  prove genes[runaway] == both_left
  prove genes[mother].has(:left)  // One of the runaway's two came from her.
  prove genes[elders[0]].has(:left) or genes[elders[2]].has(:left)
  elders
}

fn Past.find_stranger(edit self) -> SnailId {
  claim result == old @family.records.snails.size and @seed == old @seed
  claim @family.has_adopted(old @family, luck.garden_genes(@seed, result))

  @family.adopt(luck.garden_genes(@seed, @family.records.snails.size))
}

fn Past.raise(edit self, clutch: ClutchId) -> SnailId {
  claim result == old @family.records.snails.size and @seed == old @seed
  spec drawn = luck.tosses(old @seed, old @family.records.snails.size)
  claim @family.has_raised(old @family, clutch, drawn.0, drawn.1)

  (hers, his) = luck.tosses(@seed, @family.records.snails.size)
  @family.raise(clutch, hers, his)
}

fn Past.pair(
  edit self,
  one: SnailId,
  other: SnailId,
  coils: (Coil, Coil),
) -> (ClutchId, ClutchId)? {
  claim @family.records.snails == old @family.records.snails
  claim @family.true_genes() == old @family.true_genes()
  claim if result is not none and coils.0 == :left { @family.true_genes().get(one) == both_left }
  claim if result is some((first, second)) {
    first == old @family.records.clutches.size
      and second == first + 1
      and @family.records.clutches
        == old @family.records.clutches + [
          Clutch { mother: one, father: other, coil: coils.0 },
          Clutch { mother: other, father: one, coil: coils.1 },
        ]
  }

  (first, second) = @family.mate(one, other)
  @family.hatch(first)
  @family.hatch(second)
  clutches = @family.records.clutches
  if clutches[first].coil != coils.0 or clutches[second].coil != coils.1 { return none }
  (first, second)
}

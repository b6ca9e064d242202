// The three tanks, and how each begins. In all of them, Lefty's mother had two L genes, and the
// same pairing gave a second, right-coiled clutch. Each has an L among Lefty's neighbors.
import random
import ./family { Family }
import ./genes { Coil, both_left }
import ./luck { Seed }
import ./records { ClutchId, SnailId }

pub table Story | title: Str          | blurb: Str {
  siblings      | "The other clutch"  | "Two snails from Lefty's parents' other clutch share the tank."
  lone_sibling  | "One thread"        | "Only one of Lefty's kin remains, among strangers."
  grandparents  | "Four grandparents" | "A snail once laid left, and got away. All that you have is its grandparents."
}

pub fn Story.next(self) -> Story? { Story.all.get(Int(self) + 1) }

// Lefty is recorded just after its two parents.
pub const leftys_mother: SnailId = 0
pub const lefty: SnailId = 2

pub data Opening { family: Family, neighbors: List<SnailId> }

// The genes are drawn again until they fit the story, so that the odds that the page works out
// from the records are the true ones.
pub fn opening(story: Story, seed: Seed) -> Opening {
  var rng = random.new(seed)
  loop {
    var past = Past { family: Family(), seed: Seed.wrap(rng.next()) }
    neighbors = past.tell(story) else continue
    return Opening { family: past.family, neighbors }
  }
}

type Past { family: Family, seed: Seed }

// Gives Lefty's neighbors, or none if a clutch didn't hatch as the story says.
fn Past.tell(edit self, story: Story) -> List<SnailId>? {
  (hers, his) = try @pair(@family.adopt(both_left), @find_stranger(), (:left, :right))
  _ = @raise(hers)
  match story {
    :siblings => [@raise(his), @raise(his), @find_stranger()]
    :lone_sibling => [@raise(his), @find_stranger(), @find_stranger()]
    :grandparents => @tell_of_grandparents(his)
  }
}

// The snail that got away had an L from each side, so each couple has a carrier in it.
fn Past.tell_of_grandparents(edit self, kin: ClutchId) -> List<SnailId>? {
  (first, _) = try @pair(@raise(kin), @find_stranger(), (:right, :right))
  (second, _) = try @pair(@raise(kin), @find_stranger(), (:right, :right))
  elders: List<SnailId> = [@raise(first), @raise(first), @raise(second), @raise(second)]
  (one_side, _) = try @pair(elders[0], elders[2], (:right, :right))
  (other_side, _) = try @pair(elders[1], elders[3], (:right, :right))
  (clutch, _) = try @pair(@raise(one_side), @raise(other_side), (:right, :right))
  _ = try @pair(@raise(clutch), @find_stranger(), (:left, :right))
  elders
}

fn Past.find_stranger(edit self) -> SnailId {
  claim result == old @family.records.snails.size and @seed == old @seed
  claim @family.has_adopted(old @family, luck.garden_genes(@seed, result))

  @family.adopt(luck.garden_genes(@seed, @family.records.snails.size))
}

fn Past.raise(edit self, clutch: ClutchId) -> SnailId {
  claim result == old @family.records.snails.size and @seed == old @seed
  spec drawn = luck.tosses(old @seed, old @family.records.snails.size)
  claim @family.has_raised(old @family, clutch, drawn.0, drawn.1)

  (hers, his) = luck.tosses(@seed, @family.records.snails.size)
  @family.raise(clutch, hers, his)
}

fn Past.pair(
  edit self,
  one: SnailId,
  other: SnailId,
  coils: (Coil, Coil),
) -> (ClutchId, ClutchId)? {
  (first, second) = @family.mate(one, other)
  @family.hatch(first)
  @family.hatch(second)
  clutches = @family.records.clutches
  if clutches[first].coil != coils.0 or clutches[second].coil != coils.1 { return none }
  (first, second)
}

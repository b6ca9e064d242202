// The three tanks, and how each begins. In all of them, Lefty's mother had two L genes, and the
// same pairing gave a second, right-coiled clutch. They differ in who is left of that clutch.
import random
import ./family { Family }
import ./genes { both_left }
import ./luck { Seed }
import ./records { ClutchId, SnailId }

pub table Story | title: Str         | blurb: Str {
  siblings      | "The other clutch" | "Two snails from Lefty's parents' other clutch share the tank."
  lone_sibling  | "One thread"       | "Only one of Lefty's kin is left, among strangers."
  cousins       | "Distant cousins"  | "The kin are two generations away, and nobody is a sure carrier."
}

pub fn Story.next(self) -> Story? { Story.all.get(Int(self) + 1) }

// Lefty is recorded just after its two parents.
pub const lefty: SnailId = 2

pub data Opening { family: Family, neighbors: List<SnailId> }

// The genes are drawn again until they fit the story, so that the odds that the page works out
// from the records are the true ones.
pub fn opening(story: Story, seed: Seed) -> Opening {
  var rng = random.new(seed)
  loop {
    var past = Past { family: Family(), seed: Seed.wrap(rng.next()) }
    neighbors = past.tell(story) else continue
    return Opening { family: past.family, neighbors }
  }
}

type Past { family: Family, seed: Seed }

// Gives Lefty's neighbors, or none if a clutch hatched left that the story says hatched right.
fn Past.tell(edit self, story: Story) -> List<SnailId>? {
  mother = @family.adopt(both_left)
  (leftys_clutch, other_clutch) = @family.mate(mother, @find_stranger())
  @family.hatch(leftys_clutch)
  _ = @raise(leftys_clutch)

  sibling = @raise(try @hatch_right(other_clutch))
  match story {
    :siblings => [sibling, @raise(other_clutch), @find_stranger()]
    :lone_sibling => [sibling, @find_stranger(), @find_stranger()]
    :cousins => {
      nephews = try @pair_with_stranger(sibling)
      grandnephews = try @pair_with_stranger(@raise(nephews))
      [@raise(grandnephews), @raise(grandnephews), @raise(grandnephews), @find_stranger()]
    }
  }
}

fn Past.find_stranger(edit self) -> SnailId {
  @family.adopt(luck.garden_genes(@seed, @family.records.snails.size))
}

fn Past.raise(edit self, clutch: ClutchId) -> SnailId {
  (hers, his) = luck.tosses(@seed, @family.records.snails.size)
  @family.raise(clutch, hers, his)
}

fn Past.pair_with_stranger(edit self, mother: SnailId) -> ClutchId? {
  (clutch, _) = @family.mate(mother, @find_stranger())
  @hatch_right(clutch)
}

fn Past.hatch_right(edit self, clutch: ClutchId) -> ClutchId? {
  @family.hatch(clutch)
  if @family.records.clutches[clutch].coil == :right { clutch } else { none }
}

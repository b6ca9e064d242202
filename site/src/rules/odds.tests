import random
import ../support/families { Step, any_family, breed, possible_worlds }
import ./genes { Gene, Genes, both_left }
import ./marks { marks }
import ./records { ClutchId }

const carrier = Genes { from_mother: :right, from_father: :left }

fn shown(found: Odds?) -> List<Text> {
  odds = found else return []
  [odds.no_left, odds.one_left, odds.two_lefts].map(percent)
}

expect [0.0, 0.004, 0.25, 0.996, 1.0].map(percent) == ["0%", "<1%", "25%", ">99%", "100%"]

test "a stranger has the garden's odds, until its clutch hatches" {
  var family = breed([carrier, carrier], [])
  expect shown(of_snail(family.records, 0)) == ["69%", "28%", "3%"]  // 25, 10 and 1 in 36.
  (clutch, _) = family.mate(0, 1)
  family.hatch(clutch)
  expect shown(of_snail(family.records, 0)) == ["71%", "29%", "0%"]  // 25 and 10 in 35.
}

test "two proved carriers give Mendel's quarter, half and quarter" {
  var family = breed([both_left, carrier], [])
  (left, right) = family.mate(0, 1)
  family.hatch(left)
  family.hatch(right)
  (one, other) = (family.raise(right, :first, :first), family.raise(right, :first, :first))
  (hers, his) = family.mate(one, other)
  family.hatch(hers)
  family.hatch(his)
  expect shown(of_young(family.records, Parents { mother: one, father: other }))
    == ["25%", "50%", "25%"]
}

test "a family that's too tangled gets no answer, and not a wrong one" {
  tables = [inheritance(2, Parents { mother: 0, father: 1 })]
  expect weigh(tables, 2, 2) is none
  expect weigh(tables, 2, 3) is not none
}

fn likelihood(records: Records, world: [Genes]) -> F64 {
  var product = 1.0
  for id, genes in world {
    product *= match records.parents(id) {
      some(parents) => chance_from(world[parents.mother], genes.from_mother)
        * chance_from(world[parents.father], genes.from_father)
      none => chance_in_garden(genes.from_mother) * chance_in_garden(genes.from_father)
    }
  }

  product
}

fn chance_from(parent: Genes, gene: Gene) -> F64 {
  F64([parent.from_mother, parent.from_father].count(it => it == gene)) / 2.0
}

fn chance_in_garden(gene: Gene) -> F64 {
  if gene == :left { 1.0 / 6.0 } else { 5.0 / 6.0 }
}

test "the odds match a sum over every possible world" (founders: [Genes; 2], steps: [Step; 5]) {
  records = breed(founders, steps).records
  worlds = possible_worlds(records).map(world => (world, likelihood(records, world)))
  total = worlds.sum(it => it.1)
  for id in 0..records.snails.size {
    odds = of_snail(records, id) else panic("a small family is never too tangled")
    two_lefts = worlds.sum(((world, weight)) => if world[id] == both_left { weight } else { 0.0 })
    no_left = worlds.sum(((world, weight)) => if world[id].has(:left) { 0.0 } else { weight })
    expect (odds.two_lefts - two_lefts / total).abs() < 1e-9
    expect (odds.no_left - no_left / total).abs() < 1e-9
  }
}

test "the pencil is sure of just what the ink is" (founders: [Genes; 3], steps: [Step; 12]) {
  records = breed(founders, steps).records
  for id, mark in marks(records) {
    odds = of_snail(records, id) else panic("a small family is never too tangled")
    expect (odds.two_lefts == 1.0) == (mark.two_lefts is not none)
    expect (odds.two_lefts == 0.0) == (mark.right is not none)
    expect (odds.no_left == 0.0) == (mark.left is not none or mark.two_lefts is not none)
  }
}

// Each generation's mother lays left, which makes its partner ever likelier to have two L genes.
test "a long run of luck doesn't round up to certainty" {
  var family = breed([both_left, both_left], []), couple: (Size, Size) = (0, 1)
  for _ in 0..80 {
    (clutch, _) = family.mate(couple.0, couple.1)
    family.hatch(clutch)
    couple = (family.raise(clutch, :first, :first), family.raise(clutch, :first, :first))
  }

  expect marks(family.records)[couple.1].two_lefts is none
  expect shown(of_snail(family.records, couple.1)) == ["0%", "<1%", ">99%"]
}

test "a couple with 400 young still has odds" {
  var family = breed([carrier, carrier], [])
  while family.records.snails.size < 400 {
    (clutch, _) = family.mate(0, 1)
    family.hatch(clutch)
    for _ in 0..6 { _ = family.raise(clutch, :first, :first) }
  }

  expect shown(of_snail(family.records, 0)) == ["71%", "29%", "0%"]
}

// Snails that have had no eggs hatch are evidence of nothing, however many there are and whichever
// clutches they're from.
test "a crowd of untried young leaves everyone's odds as they were" {
  var rng = random.new(each(0..8))
  few = any_family(edit rng, 6).records
  var many = copy few
  hatched = List<ClutchId>
    .filled_by(few.clutches.size, id => id)
    .filter(id => few.clutches[id].coil is not none)
  favorites = rng.sample(hatched, rng.between(1, 3))
  for _ in 0..1200 {
    _ = many.add_young(rng.choice(favorites) else panic("a clutch has hatched"))
  }

  for id in 0..few.snails.size {
    (some(before), some(after)) =
      (of_snail(few, id), of_snail(many, id)) else panic("a small family is never too tangled")
    expect (after.no_left - before.no_left).abs() < 1e-9
    expect (after.two_lefts - before.two_lefts).abs() < 1e-9
  }
}

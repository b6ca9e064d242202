import random
import ../support/families { Step, any_family, bears_out, breed, possible_worlds }
import ./genes { Coil }

fn hatch(edit records: Records, mother: SnailId, father: SnailId, coil: Coil) -> ClutchId {
  (clutch, _) = records.add_pairing(mother, father)
  records.add_hatching(clutch, coil)
  clutch
}

fn strangers(count: Int) -> Records {
  var records = Records()
  for _ in 0..count { _ = records.add_stranger() }
  records
}

expect marks(Records()) == []

test "eggs prove nothing until they hatch" {
  var records = strangers(2)
  _ = records.add_pairing(0, 1)
  expect marks(records) == [Mark {}, Mark {}]
}

test "a clutch tells of its mother, and not of its father" {
  var records = strangers(3)
  left = hatch(edit records, 0, 2, :left)
  right = hatch(edit records, 1, 2, :right)
  expect marks(records) == [Mark { two_lefts: :laid_left(left) }, Mark { right }, Mark {}]
}

test "two L genes prove an L in each parent and each child, but in no grandparent" {
  var records = strangers(4)
  parent = records.add_young(hatch(edit records, 0, 1, :right))
  snail = records.add_young(hatch(edit records, parent, 2, :right))
  child = records.add_young(hatch(edit records, snail, 3, :left))
  lefts = marks(records).map(mark => mark.left)
  expect lefts[parent] == :child(snail) and lefts[2] == :child(snail)
  expect lefts[child] == :parent(snail)
  expect lefts[0] is none and lefts[1] is none and lefts[3] is none
}

test "a snail that never laid is proved to have an R by its child's clutch" {
  var records = strangers(2)
  from_left_mother = hatch(edit records, 0, 1, :left)
  (one, other) = (records.add_young(from_left_mother), records.add_young(from_left_mother))
  expect marks(records)[1].right is none
  clutch = hatch(edit records, one, other, :right)
  expect marks(records)[1].right == clutch
}

test "the young of two parents with two L genes have them too" {
  var records = strangers(2)
  child = records.add_young(hatch(edit records, 0, 1, :left))
  expect marks(records)[child].two_lefts is none
  _ = hatch(edit records, 1, 0, :left)
  expect marks(records)[child].two_lefts == :both_parents
}

test "the chart marks all that the records prove, and no more" (
  founders: [Genes; 3],
  steps: [Step; 5],
) {
  records = breed(founders, steps).records
  worlds = possible_worlds(records)
  for id, mark in marks(records) {
    has_two = mark.two_lefts is not none
    expect has_two == worlds.all(world => world[id] == both_left)
    expect (has_two or mark.left is not none) == worlds.all(world => world[id].has(:left))
    expect (mark.right is not none) == worlds.all(world => world[id].has(:right))
    expect worlds.any(world => world[id].has(:left))
  }
}

// Whether `snail` is `ancestor`, or descends from it and could have had an R from nowhere else.
fn owes_any_right_to(records: Records, chart: [Mark], snail: SnailId, ancestor: SnailId) -> Bool {
  if snail == ancestor { return true }
  parents = records.parents(snail) else return false
  sources = [parents.mother, parents.father].filter(parent => chart[parent].two_lefts is none)
  not sources.is_empty() and sources.all(it => owes_any_right_to(records, chart, it, ancestor))
}

test "the clutch that proves an R is the snail's own, or one whose R must have come from it" {
  var rng = random.new(1), indirect = 0
  for _ in 0..3000 {
    records = any_family(edit rng, 12).records
    chart = marks(records)
    for id, mark in chart {
      mother = records.clutches[mark.right else continue].mother
      expect owes_any_right_to(records, chart, mother, id)
      if mother != id { indirect += 1 }
    }
  }

  // Few families have a clue in a descendant's clutch, and those are the ones that matter here.
  expect indirect >= 20
}

test "a claim has a what-if just when it could be false, and that's a world in which it is" (
  founders: [Genes; 3],
  steps: [Step; 5],
) {
  records = breed(founders, steps).records
  worlds = possible_worlds(records)
  for id in 0..records.snails.size {
    for claimed in Claim.all {
      match what_if(records, id, claimed) {
        none => expect worlds.all(world => bears_out(world[id], claimed))
        some(world) => expect worlds.has(world) and not bears_out(world[id], claimed)
      }
    }
  }
}

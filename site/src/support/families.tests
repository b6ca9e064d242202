// Small families for other tests, and a slow, plain way to list the genes that could explain one.
import random
import ../rules/family { Family }
import ../rules/genes { Claim, Genes, Toss }
import ../rules/records { Records, can_mate }

// A pairing, which of its two clutches were hatched, and a snail to raise from the first.
pub data Step { one: u8, other: u8, hatches_second: Bool, tosses: (Toss, Toss) }

pub fn breed(founders: [Genes], steps: [Step]) -> Family {
  var family = Family()
  for genes in founders { _ = family.adopt(genes) }
  for step in steps {
    size = family.records.snails.size
    (one, other) = (Int(step.one) % size, Int(step.other) % size)
    if not can_mate(family.records.snails, one, other) { continue }
    (first, second) = family.mate(one, other)
    family.hatch(first)
    if step.hatches_second { family.hatch(second) }
    _ = family.raise(first, step.tosses.0, step.tosses.1)
  }

  family
}

// Three founders, and up to `pairings` pairings among them and their young.
pub fn any_family(edit rng: random.Rng, pairings: Int) -> Family {
  founders = List.filled_by(3, _ => all_pairs[rng.below(4)])
  steps = List.filled_by(pairings, _ => Step {
    one: u8(rng.below(256)),
    other: u8(rng.below(256)),
    hatches_second: rng.chance(0.5),
    tosses: (Toss.all[rng.below(2)], Toss.all[rng.below(2)]),
  })

  breed(founders, steps)
}

const all_pairs = [
  Genes { from_mother: :right, from_father: :right },
  Genes { from_mother: :right, from_father: :left },
  Genes { from_mother: :left, from_father: :right },
  Genes { from_mother: :left, from_father: :left },
]

// Tries each pair of genes for each snail in turn. It shares no code with the rules.
pub fn possible_worlds(records: Records) -> List<List<Genes>> {
  var worlds: List<List<Genes>> = [[]]
  for id in 0..records.snails.size {
    worlds = worlds.flat_map(world => {
      all_pairs.filter(genes => fits(records, world, id, genes)).map(genes => world + [genes])
    })
  }

  worlds
}

fn fits(records: Records, elders: [Genes], id: Int, genes: Genes) -> Bool {
  lays_left = genes.from_mother == :left and genes.from_father == :left
  for clutch in records.clutches {
    if clutch.mother == id and clutch.coil is some(coil) and (coil == :left) != lays_left {
      return false
    }
  }

  clutch = records.clutches[records.snails[id].clutch else return true]
  (mother, father) = (elders[clutch.mother], elders[clutch.father])
  [mother.from_mother, mother.from_father].has(genes.from_mother)
    and [father.from_mother, father.from_father].has(genes.from_father)
}

// Whether a claim is true of these genes, said apart from the rules.
pub fn bears_out(genes: Genes, claimed: Claim) -> Bool {
  lefts = [genes.from_mother, genes.from_father].count(gene => gene == :left)
  match claimed {
    :right => lefts < 2
    :left => lefts > 0
    :two_lefts => lefts == 2
  }
}

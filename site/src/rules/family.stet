// The snails as they really are. Their genes are private to this file, and only show in how their
// clutches hatch.
import json { Json }
import ./genes { Claim, Genes, Toss, inherit }
import ./marks { describes, marks, what_if }
import ./records { Clutch, ClutchId, Records, Snail, SnailId, can_mate }

pub type Family { pub readonly records: Records, genes: List<Genes> }
  // Each clutch coils as its mother's genes say, and each snail has a gene from each parent.
  claim @records.allow(@genes)
  claim every method { @carries_on(old self) }

pub Family is Json

// Claims in other files may speak of the genes, though their code can't read them.
pub spec fn Family.true_genes(self) -> [Genes] { @genes }

// Whether the past still stands. Each snail keeps its genes, its shell and its clutch, and each
// clutch keeps its parents and any coil that it hatched with.
pub spec fn Family.carries_on(self, earlier: Family) -> Bool {
  (snails, clutches) = (@records.snails, @records.clutches)
  earlier.genes.size <= @genes.size
    and earlier.records.clutches.size <= clutches.size
    and (every id, genes in earlier.genes { @genes[id] == genes })
    and (every id, snail in earlier.records.snails { snails[id] == snail })
    and every id, clutch in earlier.records.clutches {
      clutches[id].mother == clutch.mother
        and clutches[id].father == clutch.father
        and (clutch.coil is none or clutches[id].coil == clutch.coil)
    }
}

pub fn Family.new() -> Family { Family { records: Records(), genes: [] } }

pub fn Family.adopt(edit self, genes: Genes) -> SnailId {
  claim result == old @genes.size and @has_adopted(old self, genes)

  @genes.push(genes)
  @records.add_stranger()
}

pub fn Family.mate(edit self, one: SnailId, other: SnailId) -> (ClutchId, ClutchId) {
  require can_mate(@records.snails, one, other)
  claim @records.clutches
    == old @records.clutches
      + [Clutch { mother: one, father: other }, Clutch { mother: other, father: one }]
  claim result.0 == old @records.clutches.size and result.1 == result.0 + 1
  claim @records.snails == old @records.snails and @genes == old @genes

  @records.add_pairing(one, other)
}

pub fn Family.hatch(edit self, id: ClutchId) {
  require id < @records.clutches.size and @records.clutches[id].coil is none
  claim @records.clutches.size == old @records.clutches.size
  claim @records.clutches[id].coil is not none
  claim every other, clutch in old @records.clutches {
    other == id or @records.clutches[other] == clutch
  }

  claim @records.snails == old @records.snails and @genes == old @genes

  mother = @records.clutches[id].mother
  @records.add_hatching(id, @genes[mother].coil_of_young())
}

// Picks one snail out of a clutch that has hatched.
pub fn Family.raise(edit self, id: ClutchId, mother_toss: Toss, father_toss: Toss) -> SnailId {
  require id < @records.clutches.size and @records.clutches[id].coil is not none
  claim result == old @genes.size and @has_raised(old self, id, mother_toss, father_toss)

  clutch = @records.clutches[id]
  @genes.push(inherit(@genes[clutch.mother], @genes[clutch.father], mother_toss, father_toss))
  @records.add_young(id)
}

// Whether the one change since `earlier` is a new snail from this clutch, with the genes that these
// tosses take from the clutch's own mother and father.
pub spec fn Family.has_raised(self, earlier: Family, id: ClutchId, hers: Toss, his: Toss) -> Bool {
  clutch = earlier.records.clutches.get(id) else return false
  coil = clutch.coil else return false
  genes = inherit(earlier.genes[clutch.mother], earlier.genes[clutch.father], hers, his)
  @genes == earlier.genes + [genes]
    and @records.snails == earlier.records.snails + [Snail { coil, clutch: id }]
    and @records.clutches == earlier.records.clutches
}

// Whether the one change since `earlier` is a new snail from the garden, with these genes.
pub spec fn Family.has_adopted(self, earlier: Family, genes: Genes) -> Bool {
  @genes == earlier.genes + [genes]
    and @records.snails == earlier.records.snails + [Snail { coil: :right, clutch: none }]
    and @records.clutches == earlier.records.clutches
}

// The rule of the brief, said of the snails themselves and not of their clutches.
pub proof fn takes_after_mother(family: Family, id: SnailId) {
  require id < family.genes.size
  claim if family.records.parents(id) is some(parents) {
    (mother, father) = (family.genes[parents.mother], family.genes[parents.father])
    (family.records.snails[id].coil == :left) == (not mother.has(:right))
      and mother.has(family.genes[id].from_mother)
      and father.has(family.genes[id].from_father)
  }
}

// The chart never misleads the player about the snails that are really in the tank.
pub proof fn chart_is_true(family: Family) {
  claim every id, mark in marks(family.records) { describes(mark.genes(), family.genes[id]) }
}

// What the clutches have once proved, they prove for the rest of the game.
pub proof fn proofs_last(earlier: Family, later: Family) {
  require later.carries_on(earlier)
  claim every id, mark in marks(earlier.records) {
    every claimed: Claim {
      if mark.proves(claimed) { marks(later.records)[id].proves(claimed) }
    }
  }

  prove every id, mark in marks(earlier.records) {
    every claimed: Claim {
      if mark.proves(claimed) { marks(later.records)[id].proves(claimed) }
    }
  } by {
    proof_lasts(earlier, later, id, claimed)
  }
}

// A what-if that fits the later records would have fitted the earlier ones too.
proof fn proof_lasts(earlier: Family, later: Family, id: SnailId, claimed: Claim) {
  require later.carries_on(earlier) and id < earlier.genes.size
  claim if marks(earlier.records)[id].proves(claimed) { marks(later.records)[id].proves(claimed) }

  genes = what_if(later.records, id, claimed) else return
  prove earlier.records.allow(genes[..earlier.genes.size])
}

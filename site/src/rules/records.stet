// All that a keeper can know: who paired with whom, and which way the shells coiled. There are no
// genes here, so nothing that's worked out from the records can give one away.
import json { Json }
import ./genes { Coil, Genes, both_left }

// Snails and clutches are numbered in the order that they were recorded, and are never removed.
pub type SnailId = Size
pub type ClutchId = Size

// What an entry in the notebook, or a player's claim, is about.
pub type Subject = snail(SnailId) | clutch(ClutchId)

pub data Parents { mother: SnailId, father: SnailId }

// A snail has no clutch if it was found in the garden.
pub data Snail { coil: Coil, clutch: ClutchId? = none }

// A clutch has no coil until it's seen to hatch.
pub data Clutch { mother: SnailId, father: SnailId, coil: Coil? = none }

pub fn Clutch.parents(self) -> Parents { Parents { mother: @mother, father: @father } }

pub type Records { pub readonly snails: List<Snail>, pub readonly clutches: List<Clutch> }
  // Every clutch has two different parents, which coil the same way.
  claim every clutch in @clutches { can_mate(@snails, clutch.mother, clutch.father) }
  // Clutches come in twos, from the same couple, and each of the couple is the mother of one.
  claim @clutches.size % 2 == 0
  claim every id in 0..@clutches.size {
    if id % 2 == 1 { are_twins(@clutches[id - 1], @clutches[id]) }
  }
  // A snail coils as the rest of its clutch did, and is younger than its parents.
  claim every id, snail in @snails { fits_clutch(id, snail, @clutches) }

pub Records is Json

pub fn can_mate(snails: [Snail], one: SnailId, other: SnailId) -> Bool {
  one < snails.size
    and other < snails.size
    and one != other
    and snails[one].coil == snails[other].coil
}

fn are_twins(one: Clutch, other: Clutch) -> Bool {
  one.mother == other.father and one.father == other.mother
}

fn fits_clutch(id: Int, snail: Snail, clutches: [Clutch]) -> Bool {
  from = snail.clutch else return snail.coil == :right
  clutch = clutches.get(from) else return false
  clutch.coil == snail.coil and clutch.mother < id and clutch.father < id
}

pub fn Records.new() -> Records { Records { snails: [], clutches: [] } }

// Records a snail from the garden, where they all coil to the right.
pub fn Records.add_stranger(edit self) -> SnailId {
  @snails.push(Snail { coil: :right })
  @snails.size - 1
}

// Each of the two is the mother of one clutch, and the father of the other.
pub fn Records.add_pairing(edit self, one: SnailId, other: SnailId) -> (ClutchId, ClutchId) {
  require can_mate(@snails, one, other)

  first = @clutches.size
  @clutches.push(Clutch { mother: one, father: other })
  @clutches.push(Clutch { mother: other, father: one })
  (first, first + 1)
}

pub fn Records.add_hatching(edit self, id: ClutchId, coil: Coil) {
  require id < @clutches.size and @clutches[id].coil is none

  @clutches[id].coil = coil
}

// Records a snail that was picked out of a clutch that has hatched.
pub fn Records.add_young(edit self, id: ClutchId) -> SnailId {
  require id < @clutches.size and @clutches[id].coil is not none

  coil = @clutches[id].coil else panic("the clutch has hatched")
  @snails.push(Snail { coil, clutch: id })
  @snails.size - 1
}

pub fn Records.parents(self, id: SnailId) -> Parents? {
  require id < @snails.size
  claim never panics
  claim match @snails[id].clutch {
    some(from) => result
      == Parents { mother: @clutches[from].mother, father: @clutches[from].father }
    none => result is none
  }

  @clutches[try @snails[id].clutch].parents()
}

// The other clutch of the same pairing. They're recorded two at a time.
pub fn Records.twin_of(self, id: ClutchId) -> Clutch {
  require id < @clutches.size
  claim result.mother == @clutches[id].father and result.father == @clutches[id].mother

  @clutches[id ^ 1]
}

// The snails that were lifted from a clutch, oldest first.
pub fn Records.young_of(self, clutch: ClutchId) -> List<SnailId> {
  claim every id: SnailId { result.has(id) == (@snails.get(id)?.clutch == clutch) }

  List<SnailId>.filled_by(@snails.size, id => id).filter(id => @snails[id].clutch == clutch)
}

pub fn Records.has(self, subject: Subject) -> Bool {
  match subject {
    :snail(id) => id < @snails.size
    :clutch(id) => id < @clutches.size
  }
}

// Whether the subject is this snail, or the clutch that it was lifted from.
pub spec fn Records.includes(self, subject: Subject, snail: SnailId) -> Bool {
  match subject {
    :snail(id) => snail == id
    :clutch(id) => @snails.get(snail)?.clutch == id
  }
}

pub fn Records.is_parent(self, parent: SnailId, child: SnailId) -> Bool {
  parents = @parents(child) else return false
  parents.mother == parent or parents.father == parent
}

// Whether snails with these genes, one pair for each, could have left these records.
pub fn Records.allow(self, genes: [Genes]) -> Bool {
  // The chart's proofs go over the genes that this allows, so here are the brief's rules in full.
  claim result
    == (genes.size == @snails.size
      and (every clutch in @clutches {
        if clutch.coil is some(coil) { (coil == :left) == (genes[clutch.mother] == both_left) }
      })
      and every id, snail in @snails {
        if snail.clutch is some(from) {
          (mother, father) = (genes[@clutches[from].mother], genes[@clutches[from].father])
          [mother.from_mother, mother.from_father].has(genes[id].from_mother)
            and [father.from_mother, father.from_father].has(genes[id].from_father)
        }
      })

  genes.size == @snails.size
    and @clutches.all(clutch => follows_mother(clutch, genes))
    and every id in 0..genes.size { follows_parents(id, @parents(id), genes) }
}

fn follows_mother(clutch: Clutch, genes: [Genes]) -> Bool {
  coil = clutch.coil else return true
  coil == genes[clutch.mother].coil_of_young()
}

fn follows_parents(id: SnailId, known: Parents?, genes: [Genes]) -> Bool {
  parents = known else return true
  genes[id].could_come_from(genes[parents.mother], genes[parents.father])
}

// Whether the clutches prove a player's claim, and the what-if that shows why not. A claim is about
// one snail, or about all from one clutch. That's those that have been lifted and, while the clutch
// is being kept, any that's yet to be. Like the marks, this never sees a hidden gene.
import ./genes { Claim, Gene, Genes }
import ./marks { Mark, marks, plainest_genes, what_if }
import ./records { Clutch, ClutchId, Records, SnailId, Subject }
import ./tank { Brood }

// Genes for every snail, and who they would make a claim false of.
pub data WhatIf { genes: List<Genes>, exception: Exception }

// One that's still in the jar isn't on record, so its genes are given here.
pub type Exception = snail(SnailId) | in_jar(ClutchId, Genes)

// Whether a claim would be true with these genes. For a clutch, that's of each snail that was
// lifted and, if there are more to come, of any egg that its parents could have given.
pub spec fn holds(
  records: Records,
  broods: [Brood],
  genes: [Genes],
  about: Subject,
  claimed: Claim,
) -> Bool {
  require records.has(about) and broods.size == records.clutches.size
  require genes.size == records.snails.size

  match about {
    :snail(id) => claimed.is_true_of(genes[id])
    :clutch(id) => {
      (mother, father) = (genes[records.clutches[id].mother], genes[records.clutches[id].father])
      (every i, snail in records.snails {
        if snail.clutch == id { claimed.is_true_of(genes[i]) }
      })
        and every egg: Genes {
          if broods[id].place != :garden and egg.could_come_from(mother, father) {
            claimed.is_true_of(egg)
          }
        }
    }
  }
}

// Whether this fits the records, and names one that the claim is about, of whom it would be false.
pub spec fn WhatIf.refutes(
  self,
  records: Records,
  broods: [Brood],
  about: Subject,
  claimed: Claim,
) -> Bool {
  require records.has(about) and broods.size == records.clutches.size

  records.allow(@genes) and match @exception {
    :snail(id) => records.includes(about, id) and not claimed.is_true_of(@genes[id])
    :in_jar(id, egg) => about == :clutch(id)
      and broods[id].place != :garden
      and egg.could_come_from(
        @genes[records.clutches[id].mother],
        @genes[records.clutches[id].father],
      )
      and not claimed.is_true_of(egg)
  }
}

// Whether the marks prove a claim of all that it's about.
pub spec fn is_proved(records: Records, broods: [Brood], about: Subject, claimed: Claim) -> Bool {
  require records.has(about) and broods.size == records.clutches.size

  match about {
    :snail(id) => marks(records)[id].proves(claimed)
    :clutch(id) => (every i, snail in records.snails {
      if snail.clutch == id { marks(records)[i].proves(claimed) }
    })
      and (broods[id].place == :garden
        or is_proved_of_eggs(marks(records), records.clutches[id], claimed))
  }
}

// Whether the marks prove a claim of any egg of these parents, whatever its lifted siblings have.
// That never goes for an R, since it would take a parent with two.
pub fn is_proved_of_eggs(proved: [Mark], clutch: Clutch, claimed: Claim) -> Bool {
  require clutch.mother < proved.size and clutch.father < proved.size

  hers = proved[clutch.mother].proves(:two_lefts)
  his = proved[clutch.father].proves(:two_lefts)
  match claimed {
    :right => false
    :left => hers or his
    :two_lefts => hers and his
  }
}

// What's proved of a clutch's eggs is proved of any snail that's lifted from it.
pub proof fn is_proved_of_young(records: Records, id: SnailId) {
  require id < records.snails.size
  claim every claimed: Claim {
    if records.snails[id].clutch is some(from)
        and is_proved_of_eggs(marks(records), records.clutches[from], claimed) {
      marks(records)[id].proves(claimed)
    }
  }
}

// Why the clutches don't prove a claim, or none if they do.
pub fn find_what_if(records: Records, broods: [Brood], about: Subject, claimed: Claim) -> WhatIf? {
  require records.has(about) and broods.size == records.clutches.size
  claim never panics
  claim (result is none) == is_proved(records, broods, about, claimed)

  claim every real: List<Genes> {
    if records.allow(real) {
      match result {
        none => holds(records, broods, real, about, claimed)
        some(found) => found.refutes(records, broods, about, claimed)
      }
    }
  }

  match about {
    :snail(id) => what_if_for_snail(records, id, claimed)
    :clutch(id) => what_if_for_clutch(records, id, broods[id].is_kept(), claimed)
  }
}

fn what_if_for_snail(records: Records, id: SnailId, claimed: Claim) -> WhatIf? {
  WhatIf { genes: try what_if(records, id, claimed), exception: :snail(id) }
}

// It's about the oldest snail of which the claim isn't proved, or else about one in the jar.
fn what_if_for_clutch(records: Records, id: ClutchId, is_kept: Bool, claimed: Claim) -> WhatIf? {
  proved = marks(records)
  if records.young_of(id).first_where(it => not proved[it].proves(claimed)) is some(snail) {
    return what_if_for_snail(records, snail, claimed)
  }

  clutch = records.clutches[id]
  if not is_kept or is_proved_of_eggs(proved, clutch, claimed) { return none }
  genes = plainest_genes(records)
  egg = Genes {
    from_mother: gene_against(claimed, genes[clutch.mother]),
    from_father: gene_against(claimed, genes[clutch.father]),
  }

  WhatIf { genes, exception: :in_jar(id, egg) }
}

// The gene that this parent could give which does the claim least good.
fn gene_against(claimed: Claim, parent: Genes) -> Gene {
  [first, second] = parent.in_order()
  if claimed == :right { second } else { first }
}

// What the clutches prove of all the snails from one clutch. That's those that have been lifted
// and, while it `has_more`, any that's yet to be. Like the marks, this works from the records
// alone.
import ./genes { Claim, Gene, Genes }
import ./marks { Mark, marks, plainest_genes, what_if }
import ./records { Clutch, ClutchId, Records, SnailId }

// Genes for every snail, and who they would make a claim false of.
pub data WhatIf { genes: List<Genes>, exception: Exception }

// One that's still in the jar isn't on record, so its genes are given here.
pub type Exception = snail(SnailId) | in_jar(ClutchId, Genes)

// Whether, with these genes, a claim is true of each snail that was lifted from the clutch and, if
// it has more, of any egg that its parents could have given.
pub spec fn is_true_of_clutch(
  records: Records,
  genes: [Genes],
  id: ClutchId,
  has_more: Bool,
  claimed: Claim,
) -> Bool {
  require id < records.clutches.size and genes.size == records.snails.size

  (mother, father) = (genes[records.clutches[id].mother], genes[records.clutches[id].father])
  (every i, snail in records.snails {
    if snail.clutch == id { claimed.is_true_of(genes[i]) }
  })
    and every egg: Genes {
      if has_more and egg.could_come_from(mother, father) { claimed.is_true_of(egg) }
    }
}

// Whether this fits the records, and names one of the clutch of whom the claim would be false.
pub spec fn WhatIf.refutes(
  self,
  records: Records,
  id: ClutchId,
  has_more: Bool,
  claimed: Claim,
) -> Bool {
  require id < records.clutches.size

  clutch = records.clutches[id]
  records.allow(@genes) and match @exception {
    :snail(snail) =>
      records.snails.get(snail)?.clutch == id and not claimed.is_true_of(@genes[snail])
    :in_jar(jarred, egg) => has_more
      and jarred == id
      and egg.could_come_from(@genes[clutch.mother], @genes[clutch.father])
      and not claimed.is_true_of(egg)
  }
}

// Whether the marks prove a claim of any egg of these parents, whatever its lifted siblings have.
// That never goes for an R, since it would take a parent with two.
pub fn is_proved_of_eggs(proved: [Mark], clutch: Clutch, claimed: Claim) -> Bool {
  require clutch.mother < proved.size and clutch.father < proved.size

  hers = proved[clutch.mother].proves(:two_lefts)
  his = proved[clutch.father].proves(:two_lefts)
  match claimed {
    :right => false
    :left => hers or his
    :two_lefts => hers and his
  }
}

// What's proved of a clutch's eggs is proved of any snail that's lifted from it.
pub proof fn is_proved_of_young(records: Records, id: SnailId) {
  require id < records.snails.size
  claim every claimed: Claim {
    if records.snails[id].clutch is some(from)
        and is_proved_of_eggs(marks(records), records.clutches[from], claimed) {
      marks(records)[id].proves(claimed)
    }
  }
}

// Why the clutches don't prove a claim about a whole clutch, or none if they do.
pub fn what_if_for_clutch(
  records: Records,
  id: ClutchId,
  has_more: Bool,
  claimed: Claim,
) -> WhatIf? {
  require id < records.clutches.size
  claim never panics
  claim (result is none)
    == ((every i, snail in records.snails {
      if snail.clutch == id { marks(records)[i].proves(claimed) }
    }) and (not has_more or is_proved_of_eggs(marks(records), records.clutches[id], claimed)))

  claim every real: List<Genes> {
    if records.allow(real) {
      match result {
        none => is_true_of_clutch(records, real, id, has_more, claimed)
        some(found) => found.refutes(records, id, has_more, claimed)
      }
    }
  }

  proved = marks(records)
  if records.young_of(id).first_where(it => not proved[it].proves(claimed)) is some(snail) {
    genes = what_if(records, snail, claimed) else panic("it isn't proved of this snail")
    return WhatIf { genes, exception: :snail(snail) }
  }

  clutch = records.clutches[id]
  if not has_more or is_proved_of_eggs(proved, clutch, claimed) { return none }
  genes = plainest_genes(records)
  egg = Genes {
    from_mother: gene_against(claimed, genes[clutch.mother]),
    from_father: gene_against(claimed, genes[clutch.father]),
  }

  WhatIf { genes, exception: :in_jar(id, egg) }
}

// The gene that this parent could give which does the claim least good.
fn gene_against(claimed: Claim, parent: Genes) -> Gene {
  [first, second] = parent.in_order()
  if claimed == :right { second } else { first }
}

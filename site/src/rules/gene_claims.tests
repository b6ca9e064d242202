import ../support/families { Step, bears_out, breed, possible_worlds }
import ./genes { both_left, outcomes }

// Every clutch is in the soil, or else every one has gone to the garden.
fn broods_of(records: Records, is_kept: Bool) -> List<Brood> {
  List.filled(records.clutches.size, Brood { place: if is_kept { :soil } else { :garden } })
}

// The genes of each snail that's been lifted from the clutch, and of any that still could be.
fn members(records: Records, world: [Genes], id: ClutchId, is_kept: Bool) -> List<Genes> {
  clutch = records.clutches[id]
  var found = List<Genes>()
  for snail, genes in world {
    if records.snails[snail].clutch == id { found.push(genes) }
  }

  if is_kept {
    found.append(outcomes(world[clutch.mother], world[clutch.father]))
  }

  found
}

test "a clutch's claim has a what-if just when it could be false, and that's a world in which it is" (
  founders: [Genes; 3],
  steps: [Step; 4],
  siblings: [u8; 2],
) {
  var family = breed(founders, steps)
  for pick in siblings {
    id = family.records.snails[Int(pick) % family.records.snails.size].clutch else continue
    _ = family.raise(id, :first, :second)
  }

  records = family.records
  worlds = possible_worlds(records)
  for id, clutch in records.clutches {
    for (is_kept, claimed) in Claim.all.flat_map(it => [(false, it), (true, it)]) {
      found = find_what_if(records, broods_of(records, is_kept), :clutch(id), claimed)
      expect (found is none) == worlds.all(world => {
        members(records, world, id, is_kept).all(genes => bears_out(genes, claimed))
      })

      WhatIf { genes, exception } = found else continue
      expect worlds.has(genes)
      match exception {
        :snail(snail) =>
          expect records.snails[snail].clutch == id and not bears_out(genes[snail], claimed)
        :in_jar(jarred, egg) => {
          expect is_kept and jarred == id and not bears_out(egg, claimed)
          expect outcomes(genes[clutch.mother], genes[clutch.father]).has(egg)
        }
      }
    }
  }
}

test "what's proved of the only snail that was lifted isn't proved of the rest of its jar" {
  carrier = Genes { from_mother: :left, from_father: :right }
  records = breed(
    [carrier, carrier],
    [
      Step { one: 0, other: 1, hatches_second: false, tosses: (:first, :first) },
      Step { one: 2, other: 0, hatches_second: false, tosses: (:first, :first) },
    ],
  ).records
  claimed = each(Claim.left, :two_lefts)
  expect marks(records)[2].proves(claimed)
  expect find_what_if(records, broods_of(records, false), :clutch(0), claimed) is none
  expect find_what_if(records, broods_of(records, true), :clutch(0), claimed)?.exception
    == :in_jar(0, Genes { from_mother: :right, from_father: :right })
}

import ./genes { two_lefts }

const two_rights = Genes { from_mother: :right, from_father: :right }
const carrier = Genes { from_mother: :right, from_father: :left }

test "one pairing gives two clutches, and each coils as its own mother's genes say" {
  var family = Family()
  (hers, his) = family.mate(family.adopt(two_lefts), family.adopt(two_rights))
  expect family.records.clutches.map(clutch => clutch.coil) == [none, none]
  family.hatch(hers)
  family.hatch(his)
  expect family.records.clutches[hers].coil == :left
  expect family.records.clutches[his].coil == :right
}

test "two L genes show a generation late" {
  var family = Family()
  (first, _) = family.mate(family.adopt(carrier), family.adopt(carrier))
  family.hatch(first)
  child = family.raise(first, :second, :second)
  expect family.genes[child] == two_lefts and family.records.snails[child].coil == :right

  (second, _) = family.mate(child, family.adopt(two_rights))
  family.hatch(second)
  grandchild = family.raise(second, :first, :first)
  expect family.genes[grandchild].has(:right) and family.records.snails[grandchild].coil == :left
}

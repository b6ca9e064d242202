import ./genes { both_left }

const both_right = Genes { from_mother: :right, from_father: :right }
const carrier = Genes { from_mother: :right, from_father: :left }

test "one pairing gives two clutches, and each coils as its own mother's genes say" {
  var family = Family()
  (hers, his) = family.mate(family.adopt(both_left), family.adopt(both_right))
  expect family.records.clutches.map(clutch => clutch.coil) == [none, none]
  family.hatch(hers)
  family.hatch(his)
  expect family.records.clutches[hers].coil == :left
  expect family.records.clutches[his].coil == :right
}

test "two L genes show a generation late" {
  var family = Family()
  (first, _) = family.mate(family.adopt(carrier), family.adopt(carrier))
  family.hatch(first)
  child = family.raise(first, :second, :second)
  expect family.genes[child] == both_left and family.records.snails[child].coil == :right

  (second, _) = family.mate(child, family.adopt(both_right))
  family.hatch(second)
  grandchild = family.raise(second, :first, :first)
  expect family.genes[grandchild].has(:right) and family.records.snails[grandchild].coil == :left
}

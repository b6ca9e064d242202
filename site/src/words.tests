import ./rules/marks { marks }

// Mabel (0) lays left by Otto (1). Lefty (2) and Aster (3) are from that clutch, and then Lefty
// lays by Aster.
fn reasons_for_otto(leftys_clutch: Coil) -> List<Text> {
  var records = Records()
  (first, _) = records.add_pairing(records.add_stranger(), records.add_stranger())
  records.add_hatching(first, :left)
  (second, _) = records.add_pairing(records.add_young(first), records.add_young(first))
  records.add_hatching(second, leftys_clutch)
  clues(records, 1, marks(records)[1]).map(((_, reason)) => reason)
}

test "a snail that never laid is explained by the right relative" {
  expect reasons_for_otto(:left)[0] == "Its child Lefty has two L genes, one from each parent."
  expect reasons_for_otto(:right)[0]
    == "Its descendant Lefty laid a right-coiled clutch, with an R that can only have come from here."
}

test "a snail with two such parents is told why it has two L genes" {
  var records = Records()
  (hers, his) = records.add_pairing(records.add_stranger(), records.add_stranger())
  records.add_hatching(hers, :left)
  records.add_hatching(his, :left)
  child = records.add_young(hers)
  expect clues(records, child, marks(records)[child])
    == [(:left, "Both of its parents have only L genes to give, so it has two.")]
}

expect chance_of_two_lefts(none) == "too tangled to say"

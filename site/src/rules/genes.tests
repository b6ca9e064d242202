const two_rights = Genes { from_mother: :right, from_father: :right }
const one_of_each = Genes { from_mother: :right, from_father: :left }

fn letters(genes: Genes) -> Text { "{genes.from_mother.letter}{genes.from_father.letter}" }

expect two_rights.coil_of_young() == :right
expect one_of_each.coil_of_young() == :right
expect two_lefts.coil_of_young() == :left

test "two carriers have one egg in four with two L genes" {
  expect outcomes(one_of_each, one_of_each).map(letters) == ["RR", "RL", "LR", "LL"]
}

test "an egg gets one gene from each parent" {
  expect outcomes(two_lefts, two_rights).map(letters) == ["LR", "LR", "LR", "LR"]
  expect outcomes(two_rights, two_lefts).map(letters) == ["RL", "RL", "RL", "RL"]
}

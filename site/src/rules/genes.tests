const both_right = Genes { from_mother: :right, from_father: :right }
const one_of_each = Genes { from_mother: :right, from_father: :left }

fn letters(genes: Genes) -> Text { "{genes.from_mother.letter}{genes.from_father.letter}" }

expect both_right.coil_of_young() == :right
expect one_of_each.coil_of_young() == :right
expect both_left.coil_of_young() == :left

test "two carriers have one egg in four with two L genes" {
  expect outcomes(one_of_each, one_of_each).map(letters) == ["RR", "RL", "LR", "LL"]
}

test "an egg gets one gene from each parent" {
  expect outcomes(both_left, both_right).map(letters) == ["LR", "LR", "LR", "LR"]
  expect outcomes(both_right, both_left).map(letters) == ["RL", "RL", "RL", "RL"]
}

test "a pair is written with its R first, whichever parent that came from" {
  expect outcomes(one_of_each, one_of_each).map(genes => genes.in_order())
    == [[:right, :right], [:right, :left], [:right, :left], [:left, :left]]
}

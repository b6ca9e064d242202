import ./genes { both_left }

test "each of the four tosses comes up about a quarter of the time" {
  drawn = List.filled_by(4000, id => tosses(7, id))
  for hers in Toss.all {
    for his in Toss.all { expect 900 < drawn.count(it => it == (hers, his)) < 1100 }
  }
}

test "the garden's snails have the genes that the odds take them to have" {
  drawn = List.filled_by(3600, id => garden_genes(7, id))
  expect 70 < drawn.count(genes => genes == both_left) < 130
  expect 2400 < drawn.count(genes => not genes.has(:left)) < 2600
}

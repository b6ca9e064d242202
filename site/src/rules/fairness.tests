// The odds that the page gives are only true if the dice are fair. These count the real genes in
// many games, without asking how they were drawn. The seeds are fixed, so the counts are too.
import ../support/chance { is_near }
import ../support/games { after }
import ./family { real_genes }
import ./game { Game, Move }
import ./genes { Genes, both_left }
import ./luck { Seed }
import ./odds
import ./stories { Story }

fn genes_after(seed: Seed, moves: [Move]) -> List<Genes> {
  real_genes(after(moves, from: Game(:siblings, seed)).family)
}

test "two young of two carriers get their four genes by four separate tosses" {
  moves: List<Move> = [
    :pair(3, 4), :separate(2), :next_week, :feed(2), :feed(2), :next_week, :lift(2), :lift(2),
  ]
  litters = List
    .filled_by(1200, seed => genes_after(Seed(seed), moves))
    .filter(genes => genes[3] != both_left and genes[4] != both_left)
    .map(genes => (genes[6], genes[7]))
  expect Set.of(litters).size == 16
  for kind in Set.of(litters) {
    expect is_near(litters.count(it => it == kind), litters.size, 1.0 / 16.0)
  }
}

test "two strangers of one game are separate draws from the garden" {
  finds = List.filled_by(1200, seed => genes_after(Seed(seed), [:collect, :next_week, :collect]))
  carries = 11.0 / 36.0
  for id in 5..=7 {
    expect is_near(finds.count(genes => genes[id].has(:left)), 1200, carries)
  }

  for (one, other) in [(5, 6), (5, 7), (6, 7)] {
    both = finds.count(genes => genes[one].has(:left) and genes[other].has(:left))
    expect is_near(both, 1200, carries * carries)
  }
}

test "every snail of a new tank has each pair of genes as often as its odds say" {
  story = each(Story.siblings, Story.lone_sibling, Story.grandparents)
  families = List.filled_by(400, seed => Game(story, Seed(seed)).family)
  records = families[0].records
  expect families.all(family => family.records == records)
  worlds = families.map(real_genes)
  for id in 0..records.snails.size {
    chances = odds.of_snail(records, id) else panic("a new tank isn't tangled")
    expect is_near(worlds.count(genes => genes[id] == both_left), 400, chances.two_lefts)
    expect is_near(worlds.count(genes => not genes[id].has(:left)), 400, chances.no_left)
  }
}

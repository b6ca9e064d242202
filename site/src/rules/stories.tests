import ./marks { marks }

test "Lefty starts as the only left-coiled snail" (story: Story, seed: Seed) {
  snails = opening(story, seed).family.records.snails
  expect snails[lefty].coil == :left
  expect snails.count(snail => snail.coil == :left) == 1
}

fn sure_carriers(story: Story, seed: Seed) -> Int {
  start = opening(story, seed)
  chart = marks(start.family.records)
  start.neighbors.count(id => chart[id].left is not none)
}

test "each tank has as many sure carriers as its blurb says" (seed: Seed) {
  expect Story.all.map(story => sure_carriers(story, seed)) == [2, 1, 0]
}

expect Story.all.map(story => story.next()) == [:lone_sibling, :grandparents, none]

import ./luck { Seed }
import ./stories { Story }
import ./wander { wander }

fn are_apart(points: [Point], width: Int) -> Bool {
  points.all(a => points.count(b => a.y == b.y and (a.x - b.x).abs() < width) == 1)
}

test "nothing overlaps or is cut off, and the young are below both parents" (
  story: Story,
  seed: Seed,
  shows_all: Bool,
) {
  game = wander(story, seed, 250)
  layout = lay_out(game, shows_all)
  expect game.residents().all(id => layout.snails.has(id))
  expect game.kept_clutches().all(id => layout.clutches.has(id))
  expect are_apart(layout.snails.values(), snail_width)
  expect are_apart(layout.clutches.values(), tag_width)
  for id, at in layout.clutches {
    clutch = game.records().clutches[id]
    expect layout.snails[clutch.mother].y < at.y and layout.snails[clutch.father].y < at.y
    expect at.x.abs() + tag_width / 2 <= layout.width / 2
  }

  for id, at in layout.snails {
    expect at.x.abs() + snail_width / 2 <= layout.width / 2 and 0 < at.y < layout.height
    if game.records().snails[id].clutch is some(clutch) {
      expect layout.clutches[clutch].y == at.y - tag_to_snail
    }
  }
}

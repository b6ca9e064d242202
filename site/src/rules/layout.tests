import ../support/wander { wander }
import ./luck { Seed }
import ./stories { Story }

fn are_apart(points: [Point], width: Int) -> Bool {
  points.all(a => points.count(b => a.y == b.y and (a.x - b.x).abs() < width) == 1)
}

test "nothing overlaps or is cut off, and the young are below both parents" (
  story: Story,
  seed: Seed,
  shows_all: Bool,
) {
  game = wander(story, seed, 250)
  layout = lay_out(game, shows_all)
  expect game.residents().all(id => layout.snails.has(id))
  expect game.kept_clutches().all(id => layout.clutches.has(id))
  expect are_apart(layout.snails.values(), snail_width)
  expect are_apart(layout.clutches.values(), tag_width)
  for id, at in layout.clutches {
    clutch = game.records().clutches[id]
    expect layout.snails[clutch.mother].y < at.y and layout.snails[clutch.father].y < at.y
    expect at.x.abs() + tag_width / 2 <= layout.width / 2
  }

  for id, at in layout.snails {
    expect at.x.abs() + snail_width / 2 <= layout.width / 2 and 0 < at.y < layout.height
    if game.records().snails[id].clutch is some(clutch) {
      expect layout.clutches[clutch].y == at.y - tag_to_snail
    }
  }
}

test "a line has a free lane through each row between its snail and its tag" (
  story: Story,
  seed: Seed,
  shows_all: Bool,
) {
  game = wander(story, seed, 250)
  layout = lay_out(game, shows_all)
  all_lanes = layout.lanes.values().flat_map(lanes => lanes)
  expect are_apart(all_lanes, lane_width)
  for lane in all_lanes {
    expect lane.x.abs() + lane_width / 2 <= layout.width / 2
    expect layout.snails.all(
      (_, at) => at.y != lane.y or (at.x - lane.x).abs() > snail_width / 2 + 10
    )
    expect layout.clutches.all(
      (_, at) => at.y + tag_to_snail != lane.y or (at.x - lane.x).abs() > tag_width / 2 + 10
    )
  }

  for id, tag in layout.clutches {
    clutch = game.records().clutches[id]
    for parent in [clutch.mother, clutch.father] {
      levels = [layout.snails[parent].y]
        + layout.lanes_between(parent, tag).map(lane => lane.y)
        + [tag.y + tag_to_snail]
      expect every i in 1..levels.size { levels[i] == levels[i - 1] + row_height }
    }
  }
}

// Follows the chart's lines as they're drawn, to see what they touch.
import test_tabs { BrowserTab, css }
import ../rules/looks { name_of }
import ../support/games { inbred_game }
import ../support/presses { open_saved, win }
import ../support/wander { wander }

with test_tabs

data Dot { x: F64, y: F64 }

// The numbers that follow each of a path's letters.
fn commands(path: Str) -> List<(Text, List<F64>)> {
  var found = List<(Text, List<F64>)>()
  for word in path.words() {
    if word.to_float() is some(number) {
      found[found.size - 1].1.push(number)
    } else {
      found.push((word, []))
    }
  }

  found
}

fn between(from: Dot, to: Dot, share: F64) -> Dot {
  Dot { x: from.x + (to.x - from.x) * share, y: from.y + (to.y - from.y) * share }
}

// The point that's this share of the way along a Bézier curve, of which a straight line is one.
fn along(take controls: List<Dot>, share: F64) -> Dot {
  while controls.size > 1 {
    controls = List.filled_by(controls.size - 1, i => between(controls[i], controls[i + 1], share))
  }

  controls[0]
}

fn dots_along(path: Str) -> List<Dot> {
  var dots = List<Dot>(), pen = Dot { x: 0.0, y: 0.0 }
  for (letter, numbers) in commands(path) {
    controls: List<Dot> = match letter {
      "M" => [Dot { x: numbers[0], y: numbers[1] }]
      "C" => [pen] + numbers.chunks(2).map(pair => Dot { x: pair[0], y: pair[1] })
      "H" => [pen, Dot { ..pen, x: numbers[0] }]
      "V" => [pen, Dot { ..pen, y: numbers[0] }]
      "v" => [pen, Dot { ..pen, y: pen.y + numbers[0] }]
      else => panic("the chart's paths have no other letters")
    }

    for step in 0..=50 { dots.push(along(controls, F64(step) / 50.0)) }
    pen = controls[controls.size - 1]
  }

  dots
}

// A snail's plate or a clutch's tag, in the chart's units.
data Shape { name: Text, left: F64, top: F64, right: F64, bottom: F64 }

// This allows for the width of the line.
fn Shape.is_touched_by(self, dot: Dot) -> Bool {
  @left - 2.0 < dot.x < @right + 2.0 and @top - 2.0 < dot.y < @bottom + 2.0
}

fn shapes(tab: BrowserTab, kind: Str, names: [Text]) -> List<Shape> {
  List.filled_by(names.size, i => {
    group = "{kind}:nth-child({i + 1} of {kind})"
    place = tab.attribute(css(group), "transform") else ""
    [x, y] = place
        .replace("translate(", "")
        .replace(")", "")
        .words()
        .list()
        .filter_map(it => it.to_float())
      else panic("it's placed by two numbers")
    [left, top, width, height] = ["x", "y", "width", "height"].filter_map(name => {
      tab.attribute(css("{group} > rect:first-child"), name)?.to_float()
    }) else panic("a rectangle has all four")

    Shape {
      name: names[i],
      left: x + left,
      top: y + top,
      right: x + left + width,
      bottom: y + top + height,
    }
  })
}

// The snails, and then the tags.
fn all_shapes(tab: BrowserTab) -> List<Shape> {
  shapes(tab, ".member", tab.texts(css(".member .name")))
    + shapes(tab, ".clutch", tab.texts(css(".clutch .title")))
}

fn touched(tab: BrowserTab, on_chart: [Shape], line: Str) -> List<Text> {
  dots = dots_along(tab.attribute(css(line), "d") else "")
  on_chart.filter(shape => dots.any(dot => shape.is_touched_by(dot))).map(shape => shape.name)
}

test "after the win, Lefty's lines touch only Lefty and the two new clutches" {
  tab = win()
  tab.click("Stay and find out")
  on_chart = all_shapes(tab)
  expect touched(tab, on_chart, `[data-clutch="6"] .from-mother`) == ["Lefty", "Lefty's"]
  expect touched(tab, on_chart, `[data-clutch="7"] .from-father`) == ["Lefty", "Fern's"]
}

test "every line touches the snail and the tag that it joins, and nothing else" {
  set_time_limit(120s)
  (game, shows_all) = each(
    (wander(:siblings, 15, 300), true),
    (wander(:lone_sibling, 2, 300), false),
    (wander(:grandparents, 3, 200), true),
    (inbred_game(5, 12), false),
  )
  tab = open_saved(game)
  if shows_all { tab.click("Show dead ends") }
  on_chart = all_shapes(tab)
  var joined = Set<Text>()
  for id, clutch in game.records().clutches {
    group = `[data-clutch="` + "{id}" + `"]`
    if tab.count(css(group)) == 0 { continue }
    tag = "{name_of(clutch.mother)}'s"
    expect touched(tab, on_chart, "{group} .from-mother") == [name_of(clutch.mother), tag]
    expect touched(tab, on_chart, "{group} .from-father") == [name_of(clutch.father), tag]
    joined.add(tag)
    young = List<Size>
      .filled_by(game.pets.size, snail => snail)
      .filter(snail => game.records().snails[snail].clutch == id)
      .map(name_of)
      .filter(name => on_chart.any(shape => shape.name == name))
    for i, name in young {
      expect touched(tab, on_chart, "{group} path:nth-child({i + 3})") == [name, tag]
    }
  }

  expect tab.texts(css(".clutch .title")).all(tag => joined.has(tag))
}

// Where things go on the family chart. Each generation has a row, in which a clutch's tag sits
// above the snails that were lifted from it. Lines only move sideways between the rows, and cross
// a row by a lane that's kept free for them.
import ./game { Game }
import ./records { ClutchId, Records, SnailId, Subject }

pub const snail_width = 70
pub const tag_width = 122
pub const tag_height = 20

// A tag can be pressed a little way outside its paper, since that's thin for a finger.
pub const tag_reach = 5

// A snail is drawn on a plate, whose top and bottom are this far below its center.
pub const plate_width = 66
pub const plate_top = -21
pub const plate_bottom = 34

const gap = 12
const lane_width = 16
const row_height = 122
pub const tag_to_snail = 44
const top_margin = 30
const bottom_margin = 48
const least_width = 440

pub data Point { x: Int, y: Int }

// These are the centers of the snails and the tags that are shown.
pub data Layout {
  snails: Map<SnailId, Point> = Map(),
  clutches: Map<ClutchId, Point> = Map(),
  // A parent's lanes, from the top down. Each is level with the snails of its row.
  lanes: Map<SnailId, List<Point>> = Map(),
  left: Int = 0,
  width: Int = 0,
  height: Int = 0,
}

// A clutch and its young, a stranger by itself, or the lane for one parent's lines.
data Group { row: Int, clutch: ClutchId? = none, snails: List<SnailId> = [], lane: SnailId? = none }

fn Group.width(self) -> Int {
  if @lane is not none { return lane_width }
  max(@snails.size * snail_width, if @clutch is none { 0 } else { tag_width }) + gap
}

// Unless it `shows_all`, the chart has just what's being kept and the clutches that hatched left,
// with the lines that lead to those.
pub fn lay_out(game: Game, shows_all: Bool) -> Layout {
  groups = groups_of(game, shows_all)
  var layout = Layout { width: least_width }
  for row in 0..=(groups.map(group => group.row).max() else 0) {
    ordered = groups
      .filter(group => group.row == row)
      .sorted_by(group => pull(game.records(), layout, group))
    layout.add_row(row, ordered)
  }

  layout.left = -layout.width / 2
  layout
}

// This is none for a dead end that the chart leaves out.
pub fn Layout.place_of(self, subject: Subject) -> Point? {
  match subject {
    :snail(id) => @snails.get(id)
    :clutch(id) => @clutches.get(id)
  }
}

// The snails and the tags, a row at a time from the top.
pub fn Layout.reading_order(self) -> List<(Subject, Point)> {
  snails = @snails.map((id, at) => (Subject.snail(id), at))
  tags = @clutches.map((id, at) => (Subject.clutch(id), at))
  (snails + tags).sorted_by(((_, at)) => (at.y, at.x))
}

// The lanes that a line takes from this parent down to a tag.
pub fn Layout.lanes_between(self, parent: SnailId, tag: Point) -> List<Point> {
  @lanes.get(parent)?.filter(lane => lane.y < tag.y) else []
}

// Clutches and lanes go in the order of the lines that lead to them, so that few cross. Strangers
// go last.
fn pull(records: Records, layout: Layout, group: Group) -> Int {
  if group.lane is some(parent) { return 3 * layout.lowest_x(parent) }
  clutch = records.clutches[group.clutch else return Int.max_value()]
  2 * layout.lowest_x(clutch.mother) + layout.lowest_x(clutch.father)
}

// Where a parent's lines have got to, in the rows that are laid out so far.
fn Layout.lowest_x(self, parent: SnailId) -> Int {
  @lanes.get(parent)?.last()?.x else @snails[parent].x
}

fn Layout.add_row(edit self, row: Int, groups: [Group]) {
  row_width = groups.sum(group => group.width())
  y = top_margin + row * row_height
  var x = -row_width / 2
  for group in groups {
    middle = x + group.width() / 2
    if group.clutch is some(id) { @clutches[id] = Point { x: middle, y: y - tag_to_snail } }
    if group.lane is some(id) { @lanes.get_or_insert(id, []).push(Point { x: middle, y }) }
    for i, id in group.snails {
      @snails[id] = Point { x: middle + (2 * i + 1 - group.snails.size) * snail_width / 2, y }
    }

    x += group.width()
  }

  @width = max(@width, row_width + gap)
  @height = y + bottom_margin
}

fn groups_of(game: Game, shows_all: Bool) -> List<Group> {
  records = game.records()
  rows = generations(records)
  shown = shown_snails(game, shows_all)
  var groups = List<Group>(), last_clutch_rows = List.filled(rows.size, 0)
  for id, clutch in records.clutches {
    young = shown.filter(snail => records.snails[snail].clutch == id)
    if is_notable(game, id) or not young.is_empty() or (shows_all and clutch.coil is not none) {
      row = max(rows[clutch.mother], rows[clutch.father]) + 1
      groups.push(Group { row, clutch: id, snails: young })
      for parent in [clutch.mother, clutch.father] {
        last_clutch_rows[parent] = max(last_clutch_rows[parent], row)
      }
    }
  }

  for id in shown {
    for row in rows[id] + 1..last_clutch_rows[id] { groups.push(Group { row, lane: id }) }
  }

  strangers = shown.filter(id => records.snails[id].clutch is none)
  groups + strangers.map(id => Group { row: rows[id], snails: [id] })
}

fn is_notable(game: Game, id: ClutchId) -> Bool {
  game.broods[id].is_kept() or game.records().clutches[id].coil == :left
}

fn shown_snails(game: Game, shows_all: Bool) -> List<SnailId> {
  var is_shown = game.pets.map(pet => shows_all or pet.spot is not none)
  for id, clutch in game.records().clutches {
    if not is_notable(game, id) { continue }
    (is_shown[clutch.mother], is_shown[clutch.father]) = (true, true)
  }

  for id in reverse 0..is_shown.size {
    if is_shown[id] and game.records().parents(id) is some(parents) {
      (is_shown[parents.mother], is_shown[parents.father]) = (true, true)
    }
  }

  List<SnailId>.filled_by(is_shown.size, id => id).filter(id => is_shown[id])
}

// A stranger joins the generation of the snail that was recorded before it.
fn generations(records: Records) -> List<Int> {
  var rows = List<Int>()
  for id in 0..records.snails.size {
    rows.push(match records.parents(id) {
      some(parents) => max(rows[parents.mother], rows[parents.father]) + 1
      none => rows.last() else 0
    })
  }

  rows
}

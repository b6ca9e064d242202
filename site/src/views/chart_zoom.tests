// What the chart's frame shows, as it's measured in a browser.
import test_tabs { BoundingBox, BrowserTab, css, open_tab, wait }
import ../rules/looks { name_of }
import ../rules/stories { Story }
import ../support/games { deep_game }
import ../support/presses { click_all, open_clutch, open_saved }
import ../support/screen { on_chart }
import ../support/wander { wander }

with test_tabs

fn holds(outer: BoundingBox, inner: BoundingBox) -> Bool {
  outer.x <= inner.x
    and outer.y <= inner.y
    and inner.x + inner.width <= outer.x + outer.width
    and inner.y + inner.height <= outer.y + outer.height
}

fn is_in_frame(tab: BrowserTab, target: Str) -> Bool {
  holds(tab.bounding_box(css(".sheet")), tab.bounding_box(target))
}

fn is_close(one: F64, other: F64) -> Bool { (one - other).abs() < 0.1 }

test "the chart moves to a snail that Tab reaches, at the same zoom" {
  tab = open_saved(deep_game(8))
  tab.click("Zoom in")
  for _ in 0..50 { tab.press_in(css(".zoomable-frame"), "down") }
  wait(1s)
  expect is_in_frame(tab, css(".member:last-child")) and not is_in_frame(tab, on_chart("Mabel"))
  before = tab.bounding_box(on_chart("Mabel"))
  tab.press("tab")
  wait(1s)
  expect tab.is_focused(on_chart("Mabel"))
  expect is_in_frame(tab, on_chart("Mabel"))
  expect is_close(tab.bounding_box(on_chart("Mabel")).width, before.width)
}

// Presses a key that takes the focus to the chart's snail or tag at `index`.
fn expect_to_follow(tab: BrowserTab, key: Str, index: Int, window: BoundingBox) {
  old_frame = tab.bounding_box(css(".sheet"))
  before = tab.bounding_boxes(css(".plate, .reach"))[index]
  tab.press(key)
  wait(400ms)
  frame = tab.bounding_box(css(".sheet"))
  var after = tab.bounding_box(css(":focus > :is(.plate, .reach)"))
  expect is_close(after.width, before.width)

  // A tag that's wider than the frame is centered, so its middle stands for it.
  if tab.count(css(".clutch:focus")) == 1 and after.width > frame.width {
    after = BoundingBox { ..after, x: after.x + after.width / 2.0, width: 0.0 }
    expect (after.x - frame.x - frame.width / 2.0).abs() < 1.0
  }

  expect holds(frame, after) and holds(window, after)
  if holds(old_frame, before) {
    expect is_close(after.x, before.x) and is_close(after.y - frame.y, before.y - old_frame.y)
  }
}

test "at any zoom, the snail or tag with the focus is in the frame, which only moves if it has to" {
  set_time_limit(120s)
  (story, tries, width, zooms) = each(
    (Story.siblings, 0, 1280, 5),
    (Story.siblings, 120, 390, 1),
    (Story.lone_sibling, 200, 1280, 1),
    (Story.grandparents, 0, 390, 5),
    (Story.grandparents, 60, 1280, 0),
  )
  tab = open_saved(wander(story, 3, tries))
  tab.resize(width, 800)
  tab.focus(css(".zoomable-frame"))
  for _ in 0..zooms { tab.press("+") }
  wait(1s)

  // This leaves out the header, which stays at the top.
  window = BoundingBox { x: 0.0, y: 50.0, width: F64(width), height: 750.0 }
  stops = tab.count(css(".member, .clutch"))
  for index in 0..stops { expect_to_follow(tab, "tab", index, window) }
  for index in reverse 0..stops - 1 { expect_to_follow(tab, "shift+tab", index, window) }
}

test "a snail that's partly in the frame stays under the pointer that presses it" {
  tab = open_saved(wander(:siblings, 3, 0))
  tab.focus(css(".zoomable-frame"))
  for _ in 0..3 { tab.press("+") }
  wait(1s)
  (frame, before) = (tab.bounding_box(css(".sheet")), tab.bounding_box(on_chart("Aster")))
  expect frame.overlaps(before) and not holds(frame, before)
  tab.point_at(css(".sheet"), before.x - frame.x + before.width / 2.0, frame.height - 5.0)
  tab.pointer_down()
  wait(1s)
  expect tab.is_focused(on_chart("Aster"))
    and is_close(tab.bounding_box(on_chart("Aster")).y, before.y)
}

// A plate is 55 of the chart's units tall, and a name's font is 13.
fn expect_readable(tab: BrowserTab) {
  wait(400ms)
  subject = tab.bounding_box(css(".member[aria-current=true]"))
  expect holds(tab.bounding_box(css(".sheet")), subject)
  expect not tab.bounding_box(css(".zoomable-buttons")).overlaps(subject)
  expect tab.bounding_boxes(css(".member .name")).all(name => name.height >= 11.0)
  expect tab.bounding_boxes(css(".plate")).all(plate => plate.height / 55.0 * 13.0 >= 11.0)
}

test "the third tank opens with Lefty in view and names that can be read, and can be shown whole" {
  tab = open_tab("/")
  click_all(tab, ["Tanks: The other clutch", "Start: Four grandparents"])
  expect_readable(tab)
  expect is_in_frame(tab, on_chart("Lefty"))
  tab.click("Show all")
  wait(1s)
  expect is_in_frame(tab, on_chart("Mabel")) and is_in_frame(tab, css(".clutch", showing: "Kale's"))
}

test "the page's own zoom stays readable, and follows the entry that's open" {
  set_time_limit(120s)
  game = each(wander(:siblings, 15, 300), wander(:grandparents, 3, 200))
  tab = open_saved(game)
  for (width, height) in [(1280, 800), (390, 800), (1030, 600)] {
    tab.resize(width, height)
    expect_readable(tab)
    for target in game.residents().map(name_of) + ["Show dead ends"] {
      tab.click(target)
      expect_readable(tab)
    }
  }
}

test "a very tall chart opens on Lefty, and goes to a snail that has just been found" {
  tab = open_saved(deep_game(each(12, 60)))
  expect_readable(tab)
  tab.click("Find a stranger")
  expect_readable(tab)
  expect is_in_frame(tab, css(".member:last-child"))
}

test "a zoom that the player chose is kept until the chart gains a generation" {
  tab = open_saved(deep_game(3))
  click_all(tab, ["Show all", "Find a stranger", "Hazel", "Ivy"])
  wait(1s)
  frame = tab.bounding_box(css(".sheet"))
  expect tab.bounding_boxes(css(".member, .clutch")).all(box => holds(frame, box))
  tab.click("Pair them")
  expect_readable(tab)
}

// The open entry goes with the generation here, so the page has two reasons at once to move.
test "a chart that loses a generation opens in the same place, wherever the player had moved it" {
  tab = open_tab("/")
  tab.resize(320, 568)
  lefts = ["left", "right"].map(key => {
    click_all(tab, ["Aster", "Basil", "Pair them"])
    open_clutch(tab, "Basil")
    for _ in 0..10 { tab.press_in(css(".zoomable-frame"), key) }
    tab.click("Undo")
    wait(1s)
    tab.bounding_box(on_chart("Lefty")).x
  })

  expect is_close(lefts[0], lefts[1])
}

test "a chart that the player has moved isn't pulled back by scrolling, or by a new week" {
  tab = open_saved(deep_game(8))
  tab.resize(390, 800)
  wait(1s)
  for _ in 0..10 { tab.press_in(css(".zoomable-frame"), "down") }
  tab.scroll_by(css(".entry"), 0.0, -77.0)
  tab.click("Next week")
  wait(1s)
  expect not is_in_frame(tab, on_chart("Lefty"))
}

test "the snail that was opened by the keys stays in a frame that shrinks" {
  tab = open_tab("/")
  tab.click("Zoom in")
  tab.press("shift+tab")
  tab.press("enter")
  expect tab.attribute(css(".entry"), "aria-label") == "Clover's entry"
  tab.resize(1280, 500)
  wait(1s)
  expect is_in_frame(tab, on_chart("Clover"))
}

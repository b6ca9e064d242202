// What the chart's frame shows, as it's measured in a browser.
import test_tabs { BoundingBox, BrowserTab, css, wait }
import ../playing { deep_family, open_saved }
import ../rules/stories { Story }
import ../rules/wander { wander }

with test_tabs

fn member(name: Str) -> Text { css(`.member[aria-label^="` + name + ` on"]`) }

fn holds(outer: BoundingBox, inner: BoundingBox) -> Bool {
  outer.x <= inner.x
    and outer.y <= inner.y
    and inner.x + inner.width <= outer.x + outer.width
    and inner.y + inner.height <= outer.y + outer.height
}

fn is_in_frame(tab: BrowserTab, target: Str) -> Bool {
  holds(tab.bounding_box(css(".sheet")), tab.bounding_box(target))
}

fn is_near(one: F64, other: F64) -> Bool { (one - other).abs() < 0.1 }

test "the chart moves to a snail that Tab reaches, at the same zoom" {
  tab = deep_family(8)
  tab.click("Zoom in")
  for _ in 0..20 { tab.press_in(css(".zoomable-frame"), "down") }
  wait(1s)
  expect is_in_frame(tab, css(".member:last-child")) and not is_in_frame(tab, member("Mabel"))
  before = tab.bounding_box(member("Mabel"))
  tab.press("tab")
  wait(1s)
  expect tab.is_focused(member("Mabel"))
  expect is_in_frame(tab, member("Mabel"))
  expect is_near(tab.bounding_box(member("Mabel")).width, before.width)
}

// Presses a key that takes the focus to the chart's snail at `index`.
fn expect_to_follow(tab: BrowserTab, key: Str, index: Int, window: BoundingBox) {
  (old_frame, before) = (tab.bounding_box(css(".sheet")), tab.bounding_boxes(css(".plate"))[index])
  tab.press(key)
  wait(400ms)
  (frame, after) = (tab.bounding_box(css(".sheet")), tab.bounding_box(css(":focus > .plate")))
  expect holds(frame, after) and holds(window, after) and is_near(after.width, before.width)
  if holds(old_frame, before) {
    expect is_near(after.x, before.x) and is_near(after.y - frame.y, before.y - old_frame.y)
  }
}

test "at any zoom, the snail with the focus is in the frame, which only moves if it has to" {
  set_time_limit(120s)
  (story, tries, width, zooms) = each(
    (Story.siblings, 0, 1280, 5),
    (Story.siblings, 120, 390, 1),
    (Story.lone_sibling, 200, 1280, 1),
    (Story.grandparents, 0, 390, 5),
    (Story.grandparents, 60, 1280, 0),
  )
  tab = open_saved(wander(story, 3, tries))
  tab.resize(width, 800)
  tab.focus(css(".zoomable-frame"))
  for _ in 0..zooms { tab.press("+") }
  wait(1s)

  // This leaves out the header, which stays at the top.
  window = BoundingBox { x: 0.0, y: 50.0, width: F64(width), height: 750.0 }
  snails = tab.count(css(".member"))
  for index in 0..snails { expect_to_follow(tab, "tab", index, window) }
  for index in reverse 0..snails - 1 { expect_to_follow(tab, "shift+tab", index, window) }
}

test "a snail that's partly in the frame stays under the pointer that presses it" {
  tab = open_saved(wander(:siblings, 3, 0))
  tab.focus(css(".zoomable-frame"))
  for _ in 0..3 { tab.press("+") }
  wait(1s)
  (frame, before) = (tab.bounding_box(css(".sheet")), tab.bounding_box(member("Aster")))
  expect frame.overlaps(before) and not holds(frame, before)
  tab.point_at(css(".sheet"), before.x - frame.x + before.width / 2.0, frame.height - 5.0)
  tab.pointer_down()
  wait(1s)
  expect tab.is_focused(member("Aster")) and is_near(tab.bounding_box(member("Aster")).y, before.y)
}

// What the chart's frame shows, as it's measured in a browser.
import test_tabs { BoundingBox, BrowserTab, css, wait }
import ../playing { deep_family }

with test_tabs

fn member(name: Str) -> Text { css(`.member[aria-label^="` + name + ` on"]`) }

fn holds(outer: BoundingBox, inner: BoundingBox) -> Bool {
  outer.x <= inner.x
    and outer.y <= inner.y
    and inner.x + inner.width <= outer.x + outer.width
    and inner.y + inner.height <= outer.y + outer.height
}

fn is_in_frame(tab: BrowserTab, target: Str) -> Bool {
  holds(tab.bounding_box(css(".sheet")), tab.bounding_box(target))
}

fn is_near(one: F64, other: F64) -> Bool { (one - other).abs() < 0.1 }

test "the chart moves to a snail that Tab reaches, at the same zoom" {
  tab = deep_family(8)
  tab.click("Zoom in")
  for _ in 0..20 { tab.press_in(css(".zoomable-frame"), "down") }
  wait(1s)
  expect is_in_frame(tab, css(".member:last-child")) and not is_in_frame(tab, member("Mabel"))
  before = tab.bounding_box(member("Mabel"))
  tab.press("tab")
  wait(1s)
  expect tab.is_focused(member("Mabel"))
  expect is_in_frame(tab, member("Mabel"))
  expect is_near(tab.bounding_box(member("Mabel")).width, before.width)
}

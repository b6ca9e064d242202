// The player's chart can be kept with only a keyboard, or with a finger on a small screen.
import json
import test_tabs { BrowserTab, css, open_blank_tab, open_tab, wait }
import ../support/games { with_dill_alone }
import ../support/presses { chart_switch, first_hatching, open_clutch }
import ../support/screen { ink_of, score }

with test_tabs

fn tab_to(tab: BrowserTab, target: Str, key: Str = "tab") {
  for _ in 0..40 {
    if tab.is_focused(target) { return }
    tab.press(key)
  }

  panic("the keyboard can't reach {target}")
}

test "the chart can be taken, inked, blotted and penciled by keys alone" {
  set_time_limit(120s)
  tab = open_tab("/")
  tab_to(tab, chart_switch)
  tab.press("space")
  tab_to(tab, css("#member-1"))
  tab.press("enter")
  tab_to(tab, "Has an R")
  tab.press("enter")
  expect ink_of(tab, "Otto") == "R ?" and tab.is_focused("Has an R")

  tab.press("tab")
  tab.press("space")
  expect score(tab) == "Inked 1 of 6, 1 blot" and tab.is_focused("Has an L")
  tab_to(tab, "Close the what-if", key: "shift+tab")
  tab.press("enter")
  expect tab.count(css(".supposed")) == 0 and tab.count(css(".notebook :focus")) == 1

  tab_to(tab, "RL")
  tab.press("enter")
  expect tab.texts(css(".guess")) == ["RL"]
  tab_to(tab, "Erase")
  tab.press("enter")
  expect tab.count(css(".guess")) == 0 and tab.is_focused("Erase")
}

test "on a phone, the buttons stay put as ink arrives, and a what-if is seen with its message" {
  set_time_limit(120s)
  (width, height) = each((360, 740), (390, 800))
  tab = open_blank_tab(browser: "phone")
  tab.add_touch_screen()
  tab.resize(width, height)
  tab.store(:local, "game", first_hatching(keeps_chart: true).stored(:local, "game"))
  tab.visit("/")
  tab.tap("Aster")
  tab.tap("RL")
  tab.scroll_by(css(".entry"), 0.0, 3000.0)

  // It's the rows that are measured, since a button shrinks a little as it's pressed.
  places = tab.bounding_boxes(css(".tools"))
  for caption in ["Has an R", "Has an L", "Has two Ls"] {
    tab.tap(caption)
    wait(1s)
    expect tab.bounding_boxes(css(".tools")) == places
  }

  expect score(tab) == "Inked 2 of 8, 1 blot" and not tab.overflows_horizontally(css("html"))
  bar = tab.bounding_box(css(".page > header"))
  for box in tab.bounding_boxes(css(".blot, .member[aria-current=true], .tools button")) {
    expect bar.y + bar.height <= box.y and box.y + box.height <= F64(height)
    expect 0.0 <= box.x and box.x + box.width <= F64(width)
  }

  expect not tab.bounding_box(css(".zoomable-buttons")).overlaps(tab.bounding_box(css(".blot")))
  tab.tap("Close the what-if")
  tab.tap(css("#clutch-1"))
  expect tab.is_visible("Otto's clutch") and tab.count(css(".supposed")) == 0
}

test "a clutch can be claimed for by keys alone" {
  set_time_limit(120s)
  tab = open_tab("/")
  tab_to(tab, chart_switch)
  tab.press("space")
  tab_to(tab, css("#clutch-1"))
  tab.press("enter")
  tab_to(tab, "All have an L")
  tab.press("enter")
  expect ink_of(tab, "Basil") == "? L" and tab.is_focused("All have an L")

  tab.press("tab")
  tab.press("space")
  expect score(tab) == "Inked 2 of 6, 1 blot" and tab.is_focused("All have two Ls")
  tab.press("escape")
  expect tab.count(css(".supposed")) == 0
}

test "on a phone, a clutch's buttons stay put in one row, and the what-if's snail is in view" {
  set_time_limit(120s)
  (width, height) = each((360, 740), (390, 800))
  tab = open_blank_tab(browser: "phone")
  tab.add_touch_screen()
  tab.resize(width, height)
  tab.store(:local, "game", json.encode(with_dill_alone()))
  tab.visit("/")
  open_clutch(tab, "Dill")
  tab.scroll_by(css(".entry"), 0.0, 3000.0)
  row = tab.bounding_box(css(".tools"))
  expect tab.bounding_boxes(css(".tools button")).all(box => box.y == row.y)
  for caption in ["All have an L", "All have an R"] {
    tab.tap(caption)
    wait(1s)
    expect tab.bounding_box(css(".tools")) == row
  }

  expect score(tab) == "Inked 1 of 10, 1 blot" and not tab.overflows_horizontally(css("html"))
  (bar, frame) = (tab.bounding_box(css(".page > header")), tab.bounding_box(css(".sheet")))
  for box in tab.bounding_boxes(css("#clutch-4, #member-7")) {
    expect max(bar.y + bar.height, frame.y) <= box.y
      and box.y + box.height <= frame.y + frame.height
    expect frame.x <= box.x and box.x + box.width <= frame.x + frame.width
  }
}

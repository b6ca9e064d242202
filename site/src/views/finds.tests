import test_tabs { BrowserTab, css, open_blank_tab, open_tab, wait }
import ../support/presses { click_all, first_hatching, left_hatching, win }

with test_tabs

fn found(tab: BrowserTab) -> List<Text> {
  tab.click(css("[role=tab]:last-child"))
  tab.texts(css(".found h3"))
}

test "what happened before the game isn't the player's discovery" {
  tab = open_tab("/")
  click_all(tab, ["Tanks: The other clutch", "Start: Four grandparents", "Next week"])
  expect found(tab) == [] and tab.texts(css(".tally")) == ["0/6"]
}

test "a discovery is announced once, and outlasts its game" {
  tab = first_hatching()
  tab.click("Feed 0/2: jar 1")
  expect tab.texts(css(".toast")) == ["Discovery: A hidden carrier ×"]
  click_all(tab, ["Tanks: The other clutch", "Start: One thread", "Leave it"])
  tab.reload()
  expect found(tab) == ["A hidden carrier"] and tab.texts(css(".tally")) == ["1/6"]
}

test "a left-coiled clutch beside its right-coiled twin is two discoveries" {
  expect found(left_hatching())
    == ["A hidden carrier", "A generation late", "One pairing, two coils"]
}

test "there's more to find after the ending" {
  tab = win()
  click_all(tab, [
    "Stay and find out",
    "Empty jar 1 into the garden",
    "Empty jar 2 into the garden",
  ])
  expect found(tab)[3..] == ["A mate at last"]
  click_all(tab, ["Move to a jar: Lefty's eggs", "Move to a jar: Fern's eggs", "Next week"])
  expect found(tab)[3..] == ["A mate at last", "Back to the right"]
}

fn expect_nothing_covered(tab: BrowserTab, targets: Str) {
  for notice in tab.bounding_boxes(css(".toast")) {
    expect not tab.bounding_boxes(css(targets)).any(box => box.overlaps(notice))
  }
}

const things_to_read = ".entry, .news, button:not(.toast *), label"

test "the notices of a left hatching cover neither the entry, the news nor a button" {
  tab = left_hatching()
  expect tab.count(css(".toast")) == 3
  expect_nothing_covered(tab, things_to_read)
}

test "in any window, however it's scrolled, the notices cover nothing that could be seen or pressed" {
  set_time_limit(120s)
  tab = open_blank_tab(browser: "another")

  // A touch screen has larger buttons.
  if each(false, true) { tab.add_touch_screen() }
  tab.store(:local, "game", left_hatching().stored(:local, "game"))
  tab.visit("/")
  tab.click("Find a stranger")
  expect tab.count(css(".toast")) == 3
  for width in [320, 360, 390, 640, 641, 800, 1021, 1239, 1240, 1920] {
    tab.resize(width, 600)
    tab.scroll_by(css("header .week"), 0.0, -3000.0)
    expect_nothing_covered(tab, things_to_read)

    // What scrolls up to the notices has already gone behind the header.
    tab.scroll_by(css("header .week"), 0.0, 3000.0)
    expect_nothing_covered(tab, ".page > header button")
    bar = tab.bounding_box(css(".page > header"))
    expect tab.bounding_boxes(css(".toast")).all(it => {
      0.0 <= it.x
        and it.x + it.width <= F64(width)
        and 0.0 <= it.y
        and it.y + it.height <= bar.y + bar.height
    })
  }
}

test "on a phone, the notices of one hatching take turns" {
  tab = left_hatching()
  tab.resize(390, 800)
  for title in ["One pairing, two coils", "A generation late"] {
    expect tab.texts(css(".toast")) == ["Discovery: {title} ×"]
    wait(5.5s)
  }

  expect tab.count(css(".toast")) == 0
}

// A look at another page of the notebook doesn't lose the player's place on the chart.
import json
import random
import test_tabs { BrowserTab, css, open_blank_tab, open_tab, wait }
import ../support/games { own_game }
import ../support/presses { click_all }

with test_tabs

// Where each snail and tag is in the chart's frame, and how large, to a tenth of a pixel.
fn places(tab: BrowserTab) -> List<List<F64>> {
  wait(1s)
  frame = tab.bounding_box(css(".sheet"))
  tab.bounding_boxes(css(".plate, .reach"))
    .map(it => [it.x - frame.x, it.y - frame.y, it.width, it.height].map(n => n.round_to(1)))
}

test "the zoom and Show dead ends last through a look at both other pages" {
  tab = open_tab("/")
  click_all(tab, ["Tanks: The other clutch", "Start: Four grandparents"])
  click_all(tab, ["Zoom in", "Show dead ends"])
  before = places(tab)
  click_all(tab, ["How it works", "Discoveries 0/6", "Family chart"])
  expect places(tab) == before and tab.is_checked("Show dead ends")
}

fn own_tab(browser: Str) -> BrowserTab {
  tab = open_blank_tab(browser: browser)
  tab.store(:local, "game", json.encode(own_game()))
  tab.visit("/")
  tab
}

type Handling = zoom_in | zoom_out | pan | tick

fn handle_chart(tab: BrowserTab, handling: Handling) {
  match handling {
    :zoom_in => tab.press_in(css(".zoomable-frame"), "+")
    :zoom_out => tab.press_in(css(".zoomable-frame"), "0")
    :pan => for key in ["down", "down", "right"] { tab.press_in(css(".zoomable-frame"), key) }
    :tick => if tab.is_enabled("Show dead ends") { tab.click("Show dead ends") }
  }
}

// What can be done while any page is open. The pairing adds a generation, and Undo takes it away.
const deeds: List<List<Text>> = [
  [], ["Aster"], ["Basil", "Pair them"], [], ["Undo"], ["Find a stranger"], ["Release"],
  ["Has two Ls"], [], ["Has two Ls"], ["Lefty"], ["Next week"],
]

test "whatever is done, the chart is the same as for a player who never left it" {
  set_time_limit(120s)
  var rng = random.new(each(0..3))
  (looker, stayer) = (own_tab("looker"), own_tab("stayer"))
  for deed in deeds {
    handling = Handling.all[rng.below(Handling.all.size)]
    for tab in [looker, stayer] { handle_chart(tab, handling) }
    wait(1s)
    looker.click(if rng.below(2) == 0 { "How it works" } else { css("[role=tab]:last-child") })
    expect not looker.is_visible("Show dead ends")
    for tab in [looker, stayer] { click_all(tab, deed) }
    looker.click("Family chart")
    expect places(looker) == places(stayer)
    expect looker.is_checked("Show dead ends") == stayer.is_checked("Show dead ends")
  }
}

fn is_all_across(tab: BrowserTab) -> Bool {
  width = tab.bounding_box(css(".sheet")).width
  places(tab).all(it => 0.0 <= it[0] and it[0] + it[2] <= width)
}

test "a generation that's gained or lost while another page is open takes the zoom back" {
  tab = open_tab("/")
  click_all(tab, ["Aster", "Basil"])
  for deed in ["Pair them", "Undo"] {
    tab.click("Zoom in")
    expect not is_all_across(tab)
    click_all(tab, ["How it works", deed, "Family chart"])
    expect is_all_across(tab)
  }
}

fn shows_subject(tab: BrowserTab) -> Bool {
  wait(1s)
  tab.bounding_box(css(".sheet")).overlaps(tab.bounding_box(css(".member[aria-current=true]")))
}

test "a claim that's made from another page brings its what-if into view, even a second time" {
  tab = own_tab("tab")
  click_all(tab, ["Zoom in", "Zoom in", "Aster"])
  for _ in 0..2 {
    for _ in 0..20 { tab.press_in(css(".zoomable-frame"), "up") }
    click_all(tab, ["How it works", "Family chart"])
    expect not shows_subject(tab)
    click_all(tab, ["How it works", "Has two Ls"])
    expect shows_subject(tab)
  }
}

// A look at another page of the notebook doesn't lose the player's place on the chart.
import test_tabs { BoundingBox, BrowserTab, css, open_tab, wait }
import ../playing { click_all }

with test_tabs

// Where each snail and tag is in the chart's frame, and how large, to a tenth of a pixel.
fn places(tab: BrowserTab) -> List<List<F64>> {
  wait(1s)
  frame = tab.bounding_box(css(".sheet"))
  tab.bounding_boxes(css(".plate, .reach"))
    .map(it => [it.x - frame.x, it.y - frame.y, it.width, it.height].map(n => n.round_to(1)))
}

test "the zoom and Show dead ends last through a look at both other pages" {
  tab = open_tab("/")
  click_all(tab, ["Tanks: The other clutch", "Start: Four grandparents"])
  click_all(tab, ["Zoom in", "Show dead ends"])
  before = places(tab)
  click_all(tab, ["How it works", "Discoveries 0/6", "Family chart"])
  expect places(tab) == before and tab.is_checked("Show dead ends")
}

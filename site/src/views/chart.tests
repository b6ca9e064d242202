import test_tabs { BrowserTab, css, open_tab }
import ../support/presses { click_all, first_hatching, left_hatching, open_snail }
import ../support/screen { on_chart, reasons }

with test_tabs

fn entries(tab: BrowserTab) -> List<Text> {
  tab.texts(css(".member .name"))
    .map(name => "{name} {tab.texts(on_chart(name, part: ".gene")).join("")}")
}

fn tags(tab: BrowserTab) -> List<Text> {
  verdicts = tab.texts(css(".clutch .verdict"))
  titles = tab.texts(css(".clutch .title"))
  List.filled_by(titles.size, i => "{titles[i]} {verdicts[i]}")
}

test "the chart opens with Lefty's parents and both of their clutches" {
  tab = open_tab("/")
  expect entries(tab) == ["Mabel LL", "Otto R?", "Lefty ?L", "Aster ?L", "Basil ?L", "Clover ??"]
  expect tags(tab) == ["Mabel's left", "Otto's right"]
  expect tab.texts(css(".member.gone .name")) == ["Mabel", "Otto"]
  expect tab.count(css(`.member .shell-of[transform="scale(-1 1)"]`)) == 1
  expect tab.attribute(on_chart("Lefty", part: ".shell-of"), "transform") == "scale(-1 1)"
}

test "a gene is inked only once its clutch has hatched" {
  tab = open_tab("/")
  click_all(tab, ["Aster", "Basil", "Pair them", "Move to a jar: Aster's eggs"])
  expect entries(tab)[3..5] == ["Aster ?L", "Basil ?L"]
  tab.click("Next week")
  expect entries(tab)[3..5] == ["Aster RL", "Basil ?L"]
  expect tags(tab)[2..] == ["Aster's right", "Basil's eggs"]
}

// The first number in an attribute such as "translate(12 30)" or "M 12 30 C …".
fn first_number(tab: BrowserTab, target: Str, attribute: Str) -> Int {
  text = tab.attribute(target, attribute) else ""
  text.replace("translate(", "").words().list().filter_map(word => word.to_int())[0]
}

test "the solid line comes from the mother, and the dashed one from the father" {
  tab = left_hatching()
  (dill, elm) = (
    first_number(tab, on_chart("Dill"), "transform"),
    first_number(tab, on_chart("Elm"), "transform"),
  )
  expect first_number(tab, css(`[data-clutch="4"] .from-mother.left`), "d") == dill - 2
  expect first_number(tab, css(`[data-clutch="4"] .from-father`), "d") == elm + 2
  expect first_number(tab, css(`[data-clutch="5"] .from-mother:not(.left)`), "d") == elm - 2
  expect tags(tab)[4..] == ["Dill's left", "Elm's right"]
}

test "a jar's label goes on the chart" {
  tab = first_hatching()
  tab.type("Label for jar 2", "Spares")
  expect tags(tab)[2..] == ["Aster's right", "Spares right"]
}

// Whether jar 1's label is within its tape, and clear of the word that says how it hatched.
fn fits_tape(tab: BrowserTab) -> Bool {
  title = tab.bounding_box(css(".clutch.tape-sky .title"))
  tape = tab.bounding_box(css(".clutch.tape-sky .paper"))
  verdict = tab.bounding_box(css(".clutch.tape-sky .hatched"))
  tape.x <= title.x and title.x + title.width <= verdict.x
}

test "a label in capitals stays on its tape" {
  tab = first_hatching()
  tab.type("Label for jar 1", "MAYBE MOM LL")
  expect fits_tape(tab)
}

test "a label of any length stays on its tape, however wide its letters are" {
  set_time_limit(120s)
  tab = first_hatching()
  for letter in ["W", "m", "i", "Ж", "左"] {
    for length in [1, 4, 5, 6, 7, 9, 12, 13, 16] {
      tab.type("Label for jar 1", letter.repeat(length))
      expect fits_tape(tab)
    }
  }
}

test "dead ends are hidden until they're asked for, and what they proved stays" {
  tab = first_hatching()
  click_all(tab, ["Empty jar 2 into the garden", "Clover", "Release"])
  expect entries(tab)[3..] == ["Aster RL", "Basil RL"] and tags(tab).size == 3
  tab.click("Show dead ends")
  expect entries(tab)[3..] == ["Aster RL", "Basil RL", "Clover ??"] and tags(tab).size == 4
}

test "a snail on the chart opens its entry, by a click or by the keys" {
  tab = open_tab("/")

  // Measuring moves this test to Chromium, where the zoomable frame could swallow a click.
  expect tab.bounding_box(on_chart("Mabel")).width > 40.0
  tab.click("Mabel on the chart: coils right, genes L and L")
  expect reasons(tab) == ["Its eggs by Otto hatched left, which takes two L genes."]
  open_snail(tab, "Otto")
  expect tab.attribute(css(".entry"), "aria-label") == "Otto's entry"
}

test "each clutch has a line down to its own young" {
  tab = left_hatching()
  lines = [0, 1, 2, 3].map(id => tab.count(css(`[data-clutch="` + "{id}" + `"] path:not([class])`)))
  expect lines == [1, 2, 2, 0]
  to_lefty = tab.attribute(css(`[data-clutch="0"] path:not([class])`), "d") else ""
  expect to_lefty.contains("H {first_number(tab, on_chart("Lefty"), "transform")} V")
}

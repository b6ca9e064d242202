import test_tabs { BrowserTab, css, open_tab, wait }
import ../support/presses { pair_into_jars }

with test_tabs

test "a double click on Next week ends one week, and a click a second later ends the next" {
  tab = open_tab("/")
  pair_into_jars(tab, "Aster", "Basil")
  tab.double_click("Next week")
  expect tab.texts(css(".week")) == ["Week 2"]
  expect tab.texts(css(".news")) == ["Aster's and Basil's eggs hatched right, so each has an R."]
  wait(1s)
  tab.click("Next week")
  expect tab.texts(css(".week")) == ["Week 3"]
}

// Some browsers count the halves of a double tap, and some send two single clicks.
type Press =
  | single
  | double
  | uncounted_double
  | triple
  | tap
  | double_tap
  | key
  | double_key
  | held_key

fn press_next_week(tab: BrowserTab, press: Press) {
  match press {
    :single => tab.click("Next week")
    :double => tab.double_click("Next week")
    :uncounted_double => repeat(2, () => tab.click("Next week"))
    :triple => repeat(3, () => tab.click("Next week"))
    :tap => tab.tap("Next week")
    :double_tap => repeat(2, () => tab.tap("Next week"))
    :key => tab.press_in("Next week", "space")
    :double_key => repeat(2, () => tab.press_in("Next week", "enter"))
    :held_key => {
      tab.focus("Next week")
      tab.key_down("enter")
      wait(700ms)
      repeat(3, () => tab.key_repeat("enter"))
      tab.key_up("enter")
    }
  }
}

fn repeat(times: Int, step: fn()) {
  for i in 0..times {
    if i > 0 { wait(300ms) }
    step()
  }
}

test "each press of Next week ends exactly one week, however it's made" {
  set_time_limit(120s)
  tab = open_tab("/")
  var week = 1
  for press in Press.all.flat_map(it => [it, it]) + Press.all.reversed() {
    press_next_week(tab, press)
    week += 1
    expect tab.texts(css(".week")) == ["Week {week}"]
    wait(1s)
  }
}

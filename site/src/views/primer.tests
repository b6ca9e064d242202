import test_tabs { css, open_tab }
import ../support/presses { click_all }

with test_tabs

test "the make-believe snails lay clutches with the same genes and different shells" {
  tab = open_tab("/")
  tab.click("How it works")
  expect tab.texts(css(".primer .coil")) == ["coils left", "coils right"]
  expect tab.texts(css(".primer .pair")) == ["L R", "L L", "L R", "L L", "R L", "R L", "L L", "L L"]
  expect tab.count(css(`.parent:first-child .shell-of[transform="scale(-1 1)"]`)) == 4

  click_all(tab, ["Pip has RR", "Dot has LL"])
  expect tab.texts(css(".primer .coil")) == ["coils right", "coils left"]
  expect tab.texts(css(".primer .pair")) == ["R L", "R L", "R L", "R L", "L R", "L R", "L R", "L R"]
}

test "it explains how to keep the chart" {
  tab = open_tab("/")
  tab.click("How it works")
  expect tab.is_visible("Keeping the chart yourself")
  expect tab.texts(css(".primer li strong"))
    == ["Ink.", "Whole clutches.", "Blots.", "Pencil.", "The score"]
}

import test_tabs { css }
import ../support/presses { click_all, win }

with test_tabs

test "the ending names the mate, its mother and the week, and is shown once" {
  tab = win()
  expect tab.texts(css(".ending p"))[0]
    == "Lefty met Fern in week 5. Fern owes that shell to its mother, Dill, whose own shell coils right."
  tab.click("Stay and find out")
  expect tab.texts(css(".nest h2")) == ["Lefty's eggs by Fern", "Fern's eggs by Lefty"]
  click_all(tab, ["Put outside: Lefty's eggs", "Put outside: Fern's eggs", "Next week"])
  click_all(tab, ["Lefty", "Fern", "Pair them"])
  expect tab.count(css(".ending")) == 0
}

test "Lefty's own eggs coil right" {
  tab = win()
  click_all(tab, ["Stay and find out", "Empty jar 1 into the garden"])
  click_all(tab, ["Move to a jar: Lefty's eggs", "Next week"])
  expect tab.texts(css(".news")) == ["Lefty's eggs hatched right, so Lefty has an R."]
}

test "the next tank starts afresh, and the win is remembered" {
  tab = win()
  tab.click("Next tank: One thread")
  expect tab.texts(css(".week")) == ["Week 1"] and tab.count(css(".ending")) == 0
  expect tab.is_disabled("Undo") and not tab.is_checked("Hints")
  tab.reload()
  tab.click("Tanks: One thread")
  expect tab.texts(css(".tanks li:first-child .badge")) == ["Best: a mate in week 5"]
  expect tab.count(css(".tanks .badge")) == 1
}

test "a slower win doesn't replace the best" {
  tab = win()
  click_all(tab, ["Stay and find out", "Undo", "Next week", "Lefty", "Fern", "Pair them"])
  expect tab.texts(css(".ending p"))[0].starts_with("Lefty met Fern in week 6.")
  click_all(tab, ["Stay and find out", "Tanks: The other clutch"])
  expect tab.texts(css(".tanks .badge")) == ["Best: a mate in week 5"]
}

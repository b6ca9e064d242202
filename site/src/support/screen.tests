// What the page shows and has saved, as page tests read it back.
import json
import test_tabs { BrowserTab, css }
import ../rules/game { Game }

// The target for a snail on the chart, or for the `part` of it that a selector names.
pub fn on_chart(name: Str, part: Str = "") -> Text {
  css(`.member[aria-label^="` + name + ` on"] ` + part)
}

// The two letters that the chart has in ink for a snail.
pub fn ink_of(tab: BrowserTab, name: Str) -> Text {
  tab.texts(on_chart(name, part: ".gene")).join(" ")
}

// The two letters that a what-if gives a snail.
pub fn supposed(tab: BrowserTab, name: Str) -> Text {
  tab.texts(on_chart(name, part: ".supposed")).join("")
}

// The guess on a snail's tag, and then the one on the chart.
pub fn guesses(tab: BrowserTab, name: Str) -> List<Text> {
  tab.texts(css(".resident[aria-label={name}] .guess")) + tab.texts(on_chart(name, part: ".guess"))
}

// The clues in the entry that's open.
pub fn reasons(tab: BrowserTab) -> List<Text> { tab.texts(css(".entry .reason")) }

pub fn score(tab: BrowserTab) -> Text { tab.texts(css(".score")).join("") }

pub fn saved_game(tab: BrowserTab) -> Game {
  json.try_decode<Game>(tab.stored(:local, "game") else "") else panic("a game has been saved")
}

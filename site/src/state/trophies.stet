// What the player has achieved, which lasts from one game to the next.
import json { Json }
import storage
import widgets/toasts
import ../rules/discoveries { Discovery }
import ../rules/stories { Story }
import ../rules/tank { Week }

data Trophies is Json {
  best_weeks: Map<Story, Week> = Map(),
  discovered: List<Discovery> = [],
  clean_charts: List<Story> = [],
}

live saved = storage.slot("trophies", Trophies {})

pub live discovered = @saved.value.discovered

// The earliest week in which this tank has been won.
pub fn best_week(story: Story) -> Week? { @saved.value.best_weeks.get(story) }

pub fn record_win(story: Story, week: Week) {
  @saved.change(it => it.best_weeks[story] = min(week, it.best_weeks.get(story) else week))
}

// Whether this tank has been won with everything inked by the player, and no blot.
pub fn has_clean_chart(story: Story) -> Bool { @saved.value.clean_charts.has(story) }

pub fn record_clean_chart(story: Story) {
  @saved.change(it => if not it.clean_charts.has(story) { it.clean_charts.push(story) })
}

const notice_time = 5s

// Announces those that are new. A narrow window shows only the latest notice, so each lasts long
// enough to have its turn after those that follow it.
pub fn record_discoveries(found: [Discovery]) {
  fresh = found.filter(it => not @discovered.has(it))
  for i, discovery in fresh {
    @saved.change(it => if not it.discovered.has(discovery) { it.discovered.push(discovery) })
    toasts.show(
      "Discovery: {discovery.title}",
      kind: :success,
      duration: notice_time * (fresh.size - i),
    )
  }
}

// What the player has achieved, which lasts from one game to the next.
import json { Json }
import storage
import ./rules/stories { Story }
import ./rules/tank { Week }

data Trophies is Json { best_weeks: Map<Story, Week> = Map() }

live saved = storage.slot("trophies", Trophies {})

// The earliest week in which this tank has been won.
pub fn best_week(story: Story) -> Week? { @saved.value.best_weeks.get(story) }

pub fn record_win(story: Story, week: Week) {
  @saved.change(it => it.best_weeks[story] = min(week, it.best_weeks.get(story) else week))
}

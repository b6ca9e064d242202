// Starting a tank and moving the chart's switch. Undo can't take either back, so each asks first if
// the player has anything to lose.
import widgets/dialog
import ../rules/game { Game }
import ../rules/luck { Seed }
import ../rules/stories { Story }
import ./celebration
import ./history
import ./keeper
import ./save
import ./selection

// Returns false if the player would rather stay. The ending offers that choice itself, so there's
// no second question there.
pub fn start_tank(story: Story) -> Bool {
  seed = Seed.wrap(Random.below(1 << 32))
  loop {
    seen = copy keeper.game
    if not seen.is_untouched() and not celebration.is_about(seen) and not await confirm_leaving() {
      return false
    }

    var next = Game(story, seed)
    if seen.own_chart() is not none { next.take_chart() }
    if save.replace(seen, next) { break }
  }

  history.clear()
  celebration.end()
  selection.reset()
  true
}

fn confirm_leaving() -> Bool {
  await dialog.confirm(
    "Leave this tank?",
    detail: "Its snails and its chart will be gone.",
    accept: "Leave it",
    is_destructive: true,
  )
}

pub live can_switch_chart = keeper.is_own_chart or keeper.game.is_untouched()

// The switch stays as it is if the player declines, or if another tab turns out to have moved on.
pub action switch_chart() {
  skip if running

  seen = copy keeper.game
  gives_up = keeper.is_own_chart
  if gives_up and not seen.is_untouched() and not await confirm_giving_up() { return }
  if not save.change(seen, it => if gives_up { it.give_up_chart() } else { it.take_chart() }) {
    return
  }

  history.clear()
  keeper.record_discoveries()
}

fn confirm_giving_up() -> Bool {
  await dialog.confirm(
    "Let the page keep the chart?",
    detail: "It will ink all that's proved, and give the odds. Your own chart will be gone, and you can't take it back in this game.",
    accept: "Give it up",
    is_destructive: true,
  )
}

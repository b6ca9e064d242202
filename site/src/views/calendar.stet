// The week, its lettuce, and the way on to the next.
import icons { Icon }
import ../rules/game { Game }
import ../rules/tank { leaves_a_week }
import ../state/history
import ../state/keeper
import ./jar { LettuceLeaf }

const double_click_ms = 500.0

// When Next week was clicked, and the game that it left.
data Click { time_stamp: F64, game: Game }

pub view Calendar() {
  var last_click: Click? = none
  live leaves = "{keeper.game.leaves.with_noun("leaf", "leaves")} of lettuce left this week"

  // A week can't be taken back, so a double click ends only one. Keys and some phones don't count
  // their clicks, so one that's hard on the last, with no move between, is a second half too.
  fn end_week(click: PointerEvent) {
    is_hard_on_last = @last_click is some(last)
      and click.time_stamp - last.time_stamp < double_click_ms
      and last.game == keeper.game
    if click.click_count < 2 and not is_hard_on_last { keeper.play(:next_week) }
    @last_click = Click { time_stamp: click.time_stamp, game: keeper.game }
  }

  <div class="calendar">
    <div class="date">
      <span class="week">"Week {keeper.game.week}"</span>
      <svg
        class="lettuce"
        viewBox="-30 -68 140 72"
        role="img"
        aria-label={@leaves}
        data-tip={@leaves}
      >
        for i in 0..leaves_a_week {
          <g class.eaten={i >= keeper.game.leaves} transform="translate({i * 40} 0)">
            <LettuceLeaf/>
          </g>
        }
      </svg>
    </div>
    <button
      class="chalk icon"
      aria-label="Undo"
      data-tip="Take back a move from this week"
      disabled={not history.can_undo}
      on.click={keeper.take_back()}
    >
      <Icon name={icons.undo_2}/>
    </button>
    <button
      class="lamp"
      on.click={end_week(event)}
      // A key that's held down would click again and again.
      on.keydown.enter={if event.repeat { event.prevent_default() }}
    >
      "Next week"
      <Icon name={icons.arrow_right}/>
    </button>
  </div>
}

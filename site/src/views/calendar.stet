// The week, its lettuce, and the way on to the next.
import icons { Icon }
import ../keeper
import ../rules/tank { leaves_a_week }
import ./jar { Leaf }

pub view Calendar() {
  live leaves = "{keeper.game.leaves.with_noun("leaf", "leaves")} of lettuce left this week"

  <div class="calendar">
    <span class="week">"Week {keeper.game.week}"</span>
    <svg
      class="lettuce"
      viewBox="-30 -68 140 72"
      role="img"
      aria-label={@leaves}
      data-tip={@leaves}
    >
      for i in 0..leaves_a_week {
        <g class.eaten={i >= keeper.game.leaves} transform="translate({i * 40} 0)"><Leaf/></g>
      }
    </svg>
    <button
      class="chalk icon"
      aria-label="Undo"
      data-tip="Take back a move from this week"
      disabled={not keeper.can_undo}
      on.click={keeper.take_back()}
    >
      <Icon name={icons.undo_2}/>
    </button>
    <button class="lamp" on.click={keeper.play(:next_week)}>
      "Next week"
      <Icon name={icons.arrow_right}/>
    </button>
  </div>
}

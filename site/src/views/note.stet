// The keeper's note, with the week's news, a hint, and the switches for how much help is given.
import icons { Icon }
import storage
import ../narration
import ../rules/outlook { Outlook }
import ../state/keeper
import ../state/questions
import ../state/save

// Nothing is saved here until the player has moved the switch.
live saved_switch = storage.slot("hints", false)

pub view Note() {
  live wants_hints = @saved_switch.found else (keeper.game.story == :siblings)
  live outlook = outlook.outlook(keeper.game)

  <section class="note" aria-label="The keeper's note" tabindex="-1">
    <div aria-live="polite">
      if save.stand_in is some(kind) { <UnreadSave stand_in={kind}/> }
      <p class="news">{narration.news(keeper.game)}</p>
      if narration.warning(@outlook) is some(text) {
        <Warning outlook={@outlook} text={text}/>
      } else if @wants_hints and not keeper.is_own_chart {
        <Hint/>
      }
    </div>
    <div class="switches">
      <label>
        <input
          type="checkbox"
          role="switch"
          checked={@wants_hints}
          disabled={keeper.is_own_chart}
          on.change={@saved_switch.set(checked)}
        />
        "Hints"
      </label>
      <ChartSwitch/>
    </div>
  </section>
}

view ChartSwitch() {
  <label
    data-tip={
      if questions.can_switch_chart { none } else { "Start a tank afresh to keep its chart" }
    }
  >
    <input
      type="checkbox"
      role="switch"
      checked={keeper.is_own_chart}
      disabled={not questions.can_switch_chart}
      on.change={questions.switch_chart()}
    />
    "I keep the chart"
  </label>
}

view UnreadSave(stand_in: save.StandIn) {
  <div class="aside unread" role="alert">
    <p>{stand_in.message}</p>
    <button class="chalk small" on.click={save.accept_stand_in()}>"Dismiss"</button>
  </div>
}

view Warning(outlook: Outlook, text: Str) {
  <div class="aside">
    <p class={outlook.name}>{text}</p>
    <button class="chalk small" on.click={start_over()}>"Start over"</button>
  </div>
}

// This is outside the view, which goes if another tab brings the L back while the question is open.
action start_over() {
  skip if running

  _ = await questions.start_tank(keeper.game.story)
}

view Hint() {
  live text = narration.hint(keeper.game)

  <p class="hint"><Icon name={icons.lightbulb}/><span>{@text}</span></p>
}

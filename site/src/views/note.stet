// The keeper's note, with the week's news and a hint.
import icons { Icon }
import ../keeper
import ../narration

pub view Note() {
  // Hints start out on only in the first tank.
  var wants_hints = keeper.game.story == :siblings

  <section class="note" aria-label="The keeper's note">
    <div aria-live="polite">
      <p class="news">{narration.news(keeper.game)}</p>
      if @wants_hints { <Hint/> }
    </div>
    <label><input type="checkbox" role="switch" checked={edit @wants_hints}/>"Hints"</label>
  </section>
}

view Hint() {
  live text = narration.hint(keeper.game)

  <p class="hint"><Icon name={icons.lightbulb}/><span>{@text}</span></p>
}

// The dialog that celebrates Lefty's first pairing.
import widgets/dialog
import ../rules/looks { name_of }
import ../rules/records { ClutchId, SnailId }
import ../rules/stories { Story, lefty }
import ../state/celebration
import ../state/keeper
import ../state/questions
import ../words
import ./snail { Snail }

pub view Ending(clutch: ClutchId) {
  mate = keeper.records.clutches.get(clutch)?.father else return
  mother = keeper.records.parents(mate)?.mother else return

  <dialog.Dialog class="ending" aria-label="A mate at last" on.close={celebration.end()}>
    <Portrait mate={mate}/>
    <h2>"A mate at last"</h2>
    <p>
      "Lefty met {name_of(mate)} in week {keeper.game.broods[clutch].laid_in}. "
      "{name_of(mate)} owes that shell to its mother, {name_of(mother)}, whose own shell coils "
      "{keeper.records.snails[mother].coil.word}."
    </p>
    if keeper.score is some(score) {
      <p class="result">
        <strong>{words.score(score)}</strong>
        if score.is_clean() { <span class="badge clean-chart">"Clean chart"</span> }
      </p>
    }

    <p>
      "Now there are two clutches in the soil, from two left-coiled parents. Which way will they coil?"
    </p>
    <footer>
      if keeper.game.story.next() is some(story) {
        <button on.click={move_on(story)}>"Next tank: {story.title}"</button>
      }
      <button class="primary" autofocus on.click={celebration.end()}>"Stay and find out"</button>
    </footer>
  </dialog.Dialog>
}

// This is outside the view, which goes if it turns out that another tab has played on.
action move_on(story: Story) {
  skip if running

  _ = await questions.start_tank(story)
}

view Portrait(mate: SnailId) {
  <svg viewBox="-170 -98 340 136" role="img" aria-label="Lefty and {name_of(mate)}, side by side">
    <path class="bank" d="M -170 18 Q -80 8 0 14 T 170 12 V 38 H -170 Z"/>
    <g transform="translate(-54 0)">
      <Snail coil={:left} look={keeper.all_looks[lefty]} has_scarf/>
    </g>
    <g transform="translate(58 2)"><Snail coil={:left} look={keeper.all_looks[mate]}/></g>
    for i, (x, y, size) in [(-14, -58, 1.0), (10, -74, 0.7), (-34, -78, 0.5)] key i {
      <g transform="translate({x} {y}) scale({size})">
        <path
          class="heart"
          style.animation-delay="{300 + i * 300}ms"
          d="M 0 10 C -20 -4 -8 -17 0 -7 C 8 -17 20 -4 0 10 Z"
        />
      </g>
    }
  </svg>
}

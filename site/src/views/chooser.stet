// The button that names the tank, and the dialog in which another is chosen.
import icons { Icon }
import widgets/dialog
import ../rules/stories { Story }
import ../state/keeper
import ../state/questions
import ../state/trophies

pub view Chooser() {
  var is_open = false

  action start(story: Story) {
    skip if running

    if await questions.start_tank(story) { @is_open = false }
  }

  <button
    class="chalk chooser"
    aria-label="Tanks: {keeper.game.story.title}"
    on.click={@is_open = true}
  >
    {keeper.game.story.title}
    <Icon name={icons.chevron_down}/>
  </button>
  if @is_open {
    <dialog.Dialog class="tanks" aria-label="Choose a tank" on.close={@is_open = false}>
      <h2>"Choose a tank"</h2>
      <p class="muted">"The hidden genes are drawn afresh each time that you start."</p>
      <ol>
        for story in Story.all { <Choice story={story} on.start={start(story)}/> }
      </ol>
      <footer><button on.click={@is_open = false}>"Back to my snails"</button></footer>
    </dialog.Dialog>
  }
}

view Choice(story: Story, on.start) {
  caption = if story == keeper.game.story { "Start over" } else { "Start" }

  <li>
    <div>
      <h3>{story.title}</h3>
      <p>{story.blurb}</p>
      if trophies.best_week(story) is some(week) {
        <span class="badge success">"Best: a mate in week {week}"</span>
      }

      if trophies.has_clean_chart(story) { <span class="badge clean-chart">"Clean chart"</span> }
    </div>
    <button aria-label="{caption}: {story.title}" on.click={on.start()}>{caption}</button>
  </li>
}

// The keeper's notebook.
import widgets/tabs
import ../rules/discoveries { Discovery }
import ../state/keeper
import ../state/selection
import ../state/trophies
import ../words
import ./chart { Chart }
import ./entry { ClutchEntry, SnailEntry }
import ./finds { Finds }
import ./primer { Primer }

table NotebookPage | title: Str {
  chart            | "Family chart"
  primer           | "How it works"
  finds            | "Discoveries"
}

pub view Notebook() {
  var open = NotebookPage.chart

  <section class="notebook" aria-label="The notebook">
    <tabs.Tabs
      id="notebook-pages"
      aria-label="Notebook pages"
      items={NotebookPage.all}
      selected={@open}
      on.select={@open = value}
    >
      view label(item) {
        {item.title}
        if item == :finds {
          <small class="tally">"{trophies.discovered.size}/{Discovery.all.size}"</small>
        }
      }
    </tabs.Tabs>
    if keeper.score is some(score) { <p class="score" role="status">{words.score(score)}</p> }
    <tabs.Panel id="notebook-pages" class="open-page">
      // The chart stays under the other pages, so that it keeps the player's place.
      <Chart is_covered={@open != :chart}/>
      match @open {
        :chart => {}
        :primer => <div class="cover"><Primer/></div>
        :finds => <div class="cover"><Finds/></div>
      }
    </tabs.Panel>
    match selection.subject {
      :snail(id) => <SnailEntry id={id} on.blot={@open = :chart}/>
      :clutch(id) => <ClutchEntry id={id} on.blot={@open = :chart}/>
    }
  </section>
}

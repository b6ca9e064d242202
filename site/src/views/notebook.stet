// The keeper's notebook.
import widgets/tabs
import ../rules/discoveries { Discovery }
import ../state/keeper
import ../state/selection
import ../state/trophies
import ../words
import ./card { Card, ClutchCard }
import ./chart { Chart }
import ./finds { Finds }
import ./primer { Primer }

table Leaf | title: Str {
  chart    | "Family chart"
  primer   | "How it works"
  finds    | "Discoveries"
}

pub view Notebook() {
  var open = Leaf.chart

  <section class="notebook" aria-label="The notebook">
    <tabs.Tabs
      id="leaves"
      aria-label="Notebook pages"
      items={Leaf.all}
      selected={@open}
      on.select={@open = value}
    >
      view label(leaf) {
        {leaf.title}
        if leaf == :finds {
          <small class="tally">"{trophies.discovered.size}/{Discovery.all.size}"</small>
        }
      }
    </tabs.Tabs>
    if keeper.score is some(score) { <p class="score" role="status">{words.score(score)}</p> }
    <tabs.Panel id="leaves" class="open-leaf">
      // The chart stays under the other pages, so that it keeps the player's place.
      <Chart is_covered={@open != :chart}/>
      match @open {
        :chart => {}
        :primer => <div class="cover"><Primer/></div>
        :finds => <div class="cover"><Finds/></div>
      }
    </tabs.Panel>
    match selection.subject {
      :snail(id) => <Card id={id} on.blot={@open = :chart}/>
      :clutch(id) => <ClutchCard id={id} on.blot={@open = :chart}/>
    }
  </section>
}

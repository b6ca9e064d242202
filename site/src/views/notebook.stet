// The keeper's notebook.
import widgets/tabs
import ../keeper
import ./card { Card }
import ./chart { Chart }
import ./primer { Primer }

table Leaf | title: Str {
  chart    | "Family chart"
  primer   | "How it works"
}

pub view Notebook() {
  var open = Leaf.chart

  <section class="notebook" aria-label="The notebook">
    <tabs.Tabs
      id="leaves"
      aria-label="Notebook pages"
      items={Leaf.all}
      selected={@open}
      on.select={@open = value}
    >
      view label(leaf) { {leaf.title} }
    </tabs.Tabs>
    <tabs.Panel id="leaves" class="open-leaf">
      match @open {
        :chart => <Chart/>
        :primer => <Primer/>
      }
    </tabs.Panel>
    <Card id={keeper.subject}/>
  </section>
}

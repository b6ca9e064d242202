// The keeper's notebook.
import ../keeper
import ./card { Card }
import ./chart { Chart }

pub view Notebook() {
  <section class="notebook" aria-label="The notebook">
    <Chart/>
    <Card id={keeper.subject}/>
  </section>
}

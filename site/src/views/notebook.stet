// The keeper's notebook.
import ../keeper
import ./card { Card }

pub view Notebook() {
  <section class="notebook" aria-label="The notebook">
    <Card id={keeper.subject}/>
  </section>
}

import widgets/tooltips
import ./views/calendar { Calendar }
import ./views/note { Note }
import ./views/notebook { Notebook }
import ./views/shelf { Shelf }
import ./views/snail { Shapes }
import ./views/tank { Tank }

view Page() {
  <div class="page light">
    <Shapes/>
    <header><h1>"The Left-Handed Snail"</h1><Calendar/></header>
    <Note/>
    <main>
      <div class="bench"><Tank/><Shelf/></div>
      <Notebook/>
    </main>
    <tooltips.Tooltips/>
  </div>
}

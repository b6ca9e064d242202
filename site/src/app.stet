import widgets/tooltips
import ./views/calendar { Calendar }
import ./views/shelf { Shelf }
import ./views/snail { Shapes }
import ./views/tank { Tank }

view Page() {
  <div class="page light">
    <Shapes/>
    <header><h1>"The Left-Handed Snail"</h1><Calendar/></header>
    <main>
      <div class="bench"><Tank/><Shelf/></div>
    </main>
    <tooltips.Tooltips/>
  </div>
}

import ./views/snail { Shapes }
import ./views/tank { Tank }

view Page() {
  <div class="page light">
    <Shapes/>
    <header><h1>"The Left-Handed Snail"</h1></header>
    <main>
      <div class="bench"><Tank/></div>
    </main>
  </div>
}

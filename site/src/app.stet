import widgets/dialog
import widgets/toasts
import widgets/tooltips
import ./keeper
import ./rules/game { Game }
import ./rules/luck
import ./views/calendar { Calendar }
import ./views/chooser { Chooser }
import ./views/ending { Ending }
import ./views/note { Note }
import ./views/notebook { Notebook }
import ./views/shelf { Shelf }
import ./views/snail { Shapes }
import ./views/tank { Tank }

// The seed gives away every hidden gene, so only a move or a new game may draw from it. Nothing
// else that the page does, such as a hint, can ask for those draws.
claim never uses luck.tosses except [Game.play, Game.new]
claim never uses luck.garden_genes except [Game.play, Game.new]

view Page() {
  <div class="page light">
    <Shapes/>
    <header><h1>"The Left-Handed Snail"</h1><Chooser/><Calendar/></header>
    <Note/>
    <main>
      <div class="bench"><Tank/><Shelf/></div>
      <Notebook key={keeper.game.seed}/>
    </main>
    if keeper.celebrated is some(clutch) { <Ending clutch={clutch}/> }
    <dialog.ConfirmDialog/>
    <toasts.ToastList/>
    <tooltips.Tooltips/>
  </div>
}

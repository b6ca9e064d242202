import browser
import page
import widgets/dialog
import widgets/toasts
import widgets/tooltips
import ./rules/game { Game }
import ./rules/luck
import ./state/celebration
import ./state/keeper
import ./state/what_if
import ./views/calendar { Calendar }
import ./views/chooser { Chooser }
import ./views/ending { Ending }
import ./views/note { Note }
import ./views/notebook { Notebook }
import ./views/shelf { Shelf }
import ./views/snail { Shapes }
import ./views/tank { Tank }

// The seed gives away every hidden gene, so only a move or a new game may draw from it. Nothing
// else that the page does, such as a hint, can ask for those draws.
claim never uses luck.tosses except [Game.play, Game.new]
claim never uses luck.garden_genes except [Game.play, Game.new]

// A tooltip keeps Escape from any handler in the markup, so this listens ahead of it.
fn listen_for_escape() {
  window.on_keydown(pressed => hear_key(pressed), capture: true)
}

// A dialog or an input method has the key to itself, even if it's held.
fn hear_key(pressed: browser.KeyboardEvent) {
  if pressed.key != "Escape" or pressed.repeat or pressed.is_composing { return }
  if not page.exists("dialog[open]") { what_if.close() }
}

view Page() {
  <div class="page light" on.mount={listen_for_escape()}>
    <Shapes/>
    <header><h1>"The Left-Handed Snail"</h1><Chooser/><Calendar/></header>
    <Note/>
    <main>
      <div class="bench"><Tank/><Shelf/></div>
      <Notebook key={keeper.game.seed}/>
    </main>
    if celebration.clutch is some(clutch) { <Ending clutch={clutch}/> }
    <dialog.ConfirmDialog/>
    <toasts.ToastList/>
    <tooltips.Tooltips/>
  </div>
}

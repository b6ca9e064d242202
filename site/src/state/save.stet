// The saved game, which every tab shares. Each change to it goes through here, so that no tab
// overwrites what it hasn't shown, and a save that can't be read never goes without a word.
import json
import storage
import ../rules/game { Game, Move }
import ./history
import ./what_if

// Everyone's first game has the same seed, in which the trait skips a generation as it usually
// does.
live slot = storage.slot("game", Game(:siblings, 1), on.outside_change: catch_up())

pub live game = @slot.value

// Neither Undo nor a what-if goes with a game that another tab has changed.
fn catch_up() {
  history.clear()
  what_if.close()
}

// Makes the move in the newest saved game, and returns that as it was. The page only offers moves
// that can be made, so this is none only if another tab got in first.
pub fn make_move(move: Move) -> Game? {
  prepare_to_save()
  @slot.change(it => {
    before = copy it
    it.play(move)
    before
  }) catch _ {
    return none
  }
}

// Saves `next` only if `seen` is still the saved game. If another tab has moved on without this one
// hearing of it, the page catches up instead, and this returns false.
pub fn replace(take seen: Game, take next: Game) -> Bool {
  prepare_to_save()
  @slot.change(it => {
    if it != seen { fail Overtaken {} }
    it = copy next
  }) catch _ {
    return false
  }

  true
}

type Overtaken {}

// The same, for a change to `seen`.
pub fn change(seen: Game, make_change: fn(edit Game)) -> Bool {
  var next = copy seen
  make_change(edit next)
  replace(seen, next)
}

// If the saved text has become unreadable without this tab hearing of it, a save would leave no
// sign of that, so it's read again first. And a what-if only lasts until something is done to the
// game.
fn prepare_to_save() {
  was_known = @slot.is_unreadable
  @slot.read_again()
  @stand_in = if @slot.is_unreadable and not was_known { :open_game } else { none }
  what_if.close()
}

// What takes the place of a saved game that can't be read. A tab that has a game open keeps it.
pub table StandIn | message: Str {
  first_tank      | "Your saved game couldn't be read, so the first tank has been opened."
  open_game       | "Your saved game couldn't be read, so the one in this tab takes its place."
}

// The player is told of it until that's dismissed or a move is made.
pub var stand_in: StandIn? = none

task watch_for_damage {
  restart on @slot.is_unreadable

  kind: StandIn = if @slot.found is none { :first_tank } else { :open_game }
  @stand_in = if @slot.is_unreadable { kind } else { none }
}

// Puts the unread text aside, as a move would, so that a reload doesn't tell of it again. The slot
// can't be asked to, since it leaves that text alone until the value changes.
pub fn accept_stand_in() {
  @stand_in = none
  @slot.read_again()
  if @slot.is_unreadable and Storage.set(:local, "game.unread", Storage.get(:local, "game")) {
    _ = Storage.set(:local, "game", json.encode(@game))
  }
}

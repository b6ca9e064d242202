// Which snails the player has picked in the tank, and which entry of the notebook is open.
import ../rules/game { Move }
import ../rules/records { SnailId, Subject }
import ../rules/stories { lefty }
import ./save

var clicked: List<SnailId> = []

// The snails that are to be paired, of which there are at most two.
pub live picked = @clicked.filter(id => save.game.is_in_tank(id))

var inspected = Subject.snail(lefty)

// The entry that the notebook is open at. Undo can take away what was inspected.
pub live subject: Subject = if save.game.records().has(@inspected) {
  @inspected
} else {
  :snail(lefty)
}

pub fn inspect(entry: Subject) { @inspected = entry }

// A third snail takes the second's place, so that several partners can be tried for the first.
pub fn toggle_pick(id: SnailId) {
  inspect(:snail(id))
  @clicked = if @picked.has(id) {
    @picked.filter(other => other != id)
  } else {
    @picked.first_items(1).list() + [id]
  }
}

pub fn unpick_all() { @clicked = [] }

// A couple that has paired is let go, and a newcomer's entry opens.
pub fn follow_move(move: Move) {
  match move {
    :pair(_, _) => unpick_all()
    :lift(_) | :collect => inspect(:snail(save.game.pets.size - 1))
    else => {}
  }
}

pub fn reset() {
  unpick_all()
  inspect(:snail(lefty))
}

// The page's state: the game, what follows from it, and which snails the player has picked.
import ./rules/game { Game, Move }
import ./rules/looks
import ./rules/marks
import ./rules/records { SnailId }
import ./rules/stories { lefty }

pub var game = Game(:siblings, 1)

pub live records = @game.family.records
pub live chart = marks.marks(@records)
pub live all_looks = looks.looks(@records, @game.seed)

var clicked: List<SnailId> = []

// The snails that are to be paired, of which there are at most two.
pub live picked = @clicked.filter(id => @game.is_in_tank(id))

var inspected: SnailId = lefty

// The snail whose entry the notebook is open at.
pub live subject: SnailId = if @inspected < @records.snails.size { @inspected } else { lefty }

pub fn inspect(id: SnailId) { @inspected = id }

// A third snail takes the second's place, so that several partners can be tried for the first.
pub fn toggle_pick(id: SnailId) {
  inspect(id)
  @clicked = if @picked.has(id) {
    @picked.filter(other => other != id)
  } else {
    @picked.first_items(1).list() + [id]
  }
}

pub fn can(move: Move) -> Bool { @game.refusal(move) is none }

pub fn play(move: Move) {
  @game.play(move) catch _ { return }
  match move {
    :pair(_, _) => @clicked = []
    :lift(_) | :collect => inspect(@game.pets.size - 1)
    else => {}
  }
}

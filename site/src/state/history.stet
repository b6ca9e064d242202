// The games that Undo can go back to, which are those from earlier in this week.
import extra/undo
import ../rules/game { Game, Move }
import ../rules/records { ClutchId }

var steps = undo.History<Game>.new()

// Typing in a label is one step, however many letters it has, until the field is left.
var typing_in: ClutchId? = none

pub live can_undo = @steps.can_undo()

pub fn record(take before: Game) { @steps.record(before) }

pub fn record_move(take before: Game, move: Move) {
  if move == :next_week {
    clear()
    return
  }

  typed_in = label_typed_in(before, move)
  if typed_in is none or typed_in != @typing_in { record(before) }
  @typing_in = typed_in
}

fn label_typed_in(before: Game, move: Move) -> ClutchId? {
  :relabel(id, label) = move else return none
  if label.tape == before.broods[id].label.tape { id } else { none }
}

pub fn end_typing() { @typing_in = none }

// Removes the last step, and returns the game from before it, with any blots that were made since.
pub fn step_back(now: Game) -> Game? {
  var earlier = copy now
  if not @steps.undo(edit earlier) { return none }
  earlier.keep_blots_of(now)
  earlier
}

pub fn clear() {
  @steps.clear()
  end_typing()
}

// What the page knows of the game, and what the player can do in it. Each deed changes the save,
// and then tells the rest of the page's state.
import ../rules/discoveries
import ../rules/game { Move }
import ../rules/genes { Claim, Pair }
import ../rules/looks
import ../rules/marks
import ../rules/odds
import ../rules/records { SnailId, Subject }
import ./celebration
import ./history
import ./save
import ./selection
import ./trophies
import ./what_if

pub live game = save.game
pub live records = @game.family.records
pub live own_chart = @game.own_chart()
pub live is_own_chart = @own_chart is not none

// All that the clutches prove, and as much of that as is in ink.
pub live proved = marks.marks(@records)
pub live written = @game.written_genes()
pub live score = @own_chart?.score(@proved)

pub live all_looks = looks.looks(@records, @game.seed)

live residents = @game.residents()

// A snail is missing from this if the family is too tangled for its odds to be worked out.
pub live odds_in_tank = Map.of(
  @residents.filter_map(id => odds.of_snail(@records, id).map(found => (id, found))),
  entry => entry,
)

pub fn guess_for(id: SnailId) -> Pair? { @own_chart?.guesses.get(id) }

pub fn can(move: Move) -> Bool { @game.refusal(move) is none }

pub fn play(move: Move) {
  before = save.make_move(move) else return
  celebration.begin_if_won(before, @score)
  record_discoveries()
  history.record_move(before, move)
  selection.follow_move(move)
}

// A blot is no step to undo, and nor is a claim that's already in ink.
pub fn claim_gene(about: Subject, claimed: Claim) {
  seen = copy @game
  if not save.change(seen, it => _ = it.claim_gene(about, claimed)) { return }
  if @game.what_if(about, claimed) is some(found) {
    what_if.show(found)
  } else if @game != seen {
    history.record(seen)
  }

  history.end_typing()
  record_discoveries()
}

pub fn pencil(id: SnailId, guess: Pair?) {
  seen = copy @game
  if guess != guess_for(id) and save.change(seen, it => it.pencil(id, guess)) {
    history.record(seen)
  }

  history.end_typing()
}

pub fn take_back() {
  if history.step_back(@game) is some(earlier) { _ = save.replace(@game, earlier) }
  history.end_typing()
  selection.unpick_all()
}

pub fn record_discoveries() {
  trophies.record_discoveries(discoveries.found_in(@game, @proved))
}

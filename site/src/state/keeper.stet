// The page's state: the game, what follows from it, and which snails the player has picked.
import widgets/dialog
import ../rules/discoveries
import ../rules/game { Game, Move }
import ../rules/genes { Claim, Pair }
import ../rules/looks
import ../rules/luck { Seed }
import ../rules/marks
import ../rules/odds
import ../rules/records { ClutchId, SnailId, Subject }
import ../rules/stories { Story, lefty }
import ./history
import ./save
import ./trophies
import ./what_if

pub live game = save.game
pub live records = @game.family.records
pub live own_chart = @game.own_chart()
pub live is_own_chart = @own_chart is not none

// All that the clutches prove, and as much of that as is in ink.
pub live proved = marks.marks(@records)
pub live written = @game.written_genes()
pub live score = @own_chart?.score(@proved)

pub live all_looks = looks.looks(@records, @game.seed)

live residents = @game.residents()

// A snail is missing from this if the family is too tangled for its odds to be worked out.
pub live odds_in_tank = Map.of(
  @residents.filter_map(id => odds.of_snail(@records, id).map(found => (id, found))),
  entry => entry,
)

var clicked: List<SnailId> = []

// The snails that are to be paired, of which there are at most two.
pub live picked = @clicked.filter(id => @game.is_in_tank(id))

var inspected = Subject.snail(lefty)

// The entry that the notebook is open at. Undo can take away what was inspected.
pub live subject: Subject = if @records.has(@inspected) { @inspected } else { :snail(lefty) }

// The game as it was when it was won here, until the player has seen the ending.
var just_won: Game? = none

// The clutch that the ending is about. There's none once another tab has played on.
pub live celebrated = if @just_won == @game { @game.winning_clutch() } else { none }

pub fn end_celebration() { @just_won = none }

// Returns false if the player would rather stay. The ending offers that choice itself, so there's
// no second question there.
pub fn start(story: Story) -> Bool {
  seed = Seed.wrap(Random.below(1 << 32))
  loop {
    seen = copy @game
    if not seen.is_untouched() and @just_won != seen and not await confirm_leaving() {
      return false
    }

    var next = Game(story, seed)
    if seen.own_chart() is not none { next.take_chart() }
    if save.replace(seen, next) { break }
  }

  history.clear()
  end_celebration()
  @clicked = []
  inspect(:snail(lefty))
  true
}

fn confirm_leaving() -> Bool {
  await dialog.confirm(
    "Leave this tank?",
    detail: "Its snails and its chart will be gone.",
    accept: "Leave it",
    is_destructive: true,
  )
}

pub live can_switch_chart = @is_own_chart or @game.is_untouched()

// The switch stays as it is if the player declines, or if another tab turns out to have moved on.
pub action switch_chart() {
  skip if running

  seen = copy @game
  gives_up = @is_own_chart
  if gives_up and not seen.is_untouched() and not await confirm_giving_up() { return }
  if not save.change(seen, it => if gives_up { it.give_up_chart() } else { it.take_chart() }) {
    return
  }

  history.clear()
  record_discoveries()
}

fn confirm_giving_up() -> Bool {
  await dialog.confirm(
    "Let the page keep the chart?",
    detail: "It will ink all that's proved, and give the odds. Your own chart will be gone, and you can't take it back in this game.",
    accept: "Give it up",
    is_destructive: true,
  )
}

pub fn inspect(entry: Subject) { @inspected = entry }

// A third snail takes the second's place, so that several partners can be tried for the first.
pub fn toggle_pick(id: SnailId) {
  inspect(:snail(id))
  @clicked = if @picked.has(id) {
    @picked.filter(other => other != id)
  } else {
    @picked.first_items(1).list() + [id]
  }
}

pub fn can(move: Move) -> Bool { @game.refusal(move) is none }

pub fn play(move: Move) {
  before = save.make_move(move) else return
  if before.winning_clutch() is none and @game.winning_clutch() is not none {
    @just_won = @game
    trophies.record_win(@game.story, @game.week)
    if @score is some(tally) and tally.is_clean() { trophies.record_clean_chart(@game.story) }
  }

  record_discoveries()
  history.record_move(before, move)
  match move {
    :pair(_, _) => @clicked = []
    :lift(_) | :collect => inspect(:snail(@game.pets.size - 1))
    else => {}
  }
}

// A blot is no step to undo, and nor is a claim that's already in ink.
pub fn claim_gene(about: Subject, claimed: Claim) {
  seen = copy @game
  if not save.change(seen, it => _ = it.claim_gene(about, claimed)) { return }
  if @game.what_if(about, claimed) is some(found) {
    what_if.show(found)
  } else if @game != seen {
    history.record(seen)
  }

  history.end_typing()
  record_discoveries()
}

pub fn guess_for(id: SnailId) -> Pair? { @own_chart?.guesses.get(id) }

pub fn pencil(id: SnailId, guess: Pair?) {
  seen = copy @game
  if guess != guess_for(id) and save.change(seen, it => it.pencil(id, guess)) {
    history.record(seen)
  }

  history.end_typing()
}

pub fn take_back() {
  if history.step_back(@game) is some(earlier) { _ = save.replace(@game, earlier) }
  history.end_typing()
  @clicked = []
}

fn record_discoveries() {
  trophies.record_discoveries(discoveries.found_in(@game, @proved))
}

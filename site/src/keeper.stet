// The page's state: the game, what follows from it, and which snails the player has picked.
import json
import storage
import extra/undo
import widgets/dialog
import ./narration { StandIn }
import ./rules/gene_claims { WhatIf }
import ./rules/discoveries
import ./rules/game { Game, Move }
import ./rules/genes { Claim, Pair }
import ./rules/looks
import ./rules/luck { Seed }
import ./rules/marks
import ./rules/odds
import ./rules/records { ClutchId, SnailId, Subject }
import ./rules/stories { Story, lefty }
import ./trophies

// Everyone's first game has the same seed, in which the trait skips a generation as it usually
// does.
live saved = storage.slot("game", Game(:siblings, 1), on.outside_change: forget_moves())

pub live game = @saved.value
pub live records = @game.family.records
pub live own_chart = @game.own_chart()
pub live is_own_chart = @own_chart is not none

// All that the clutches prove, and as much of that as is in ink.
pub live proved = marks.marks(@records)
pub live written = @game.written_genes()
pub live score = @own_chart?.score(@proved)

pub live all_looks = looks.looks(@records, @game.seed)

live residents = @game.residents()

// A snail is missing from this if the family is too tangled for its odds to be worked out.
pub live odds_in_tank = Map.of(
  @residents.filter_map(id => odds.of_snail(@records, id).map(found => (id, found))),
  entry => entry,
)

// When the saved game can't be read, the player is told until that's dismissed or a move is made.
pub var stand_in: StandIn? = none

task watch_save {
  restart on @saved.is_unreadable

  kind: StandIn = if @saved.found is none { :first_tank } else { :open_game }
  @stand_in = if @saved.is_unreadable { kind } else { none }
}

// Puts the unread text aside, as a move would, so that a reload doesn't tell of it again. The slot
// can't be asked to, since it leaves that text alone until the value changes.
pub fn accept_stand_in() {
  @stand_in = none
  @saved.read_again()
  if @saved.is_unreadable and Storage.set(:local, "game.unread", Storage.get(:local, "game")) {
    _ = Storage.set(:local, "game", json.encode(@game))
  }
}

// This comes before each save. If the text there has become unreadable without this tab hearing of
// it, the save would leave no sign of that.
fn check_save() {
  was_known = @saved.is_unreadable
  @saved.read_again()
  @stand_in = if @saved.is_unreadable and not was_known { :open_game } else { none }
}

var clicked: List<SnailId> = []

// The snails that are to be paired, of which there are at most two.
pub live picked = @clicked.filter(id => @game.is_in_tank(id))

var inspected = Subject.snail(lefty)

// The entry that the notebook is open at. Undo can take away what was inspected.
pub live subject: Subject = if @records.has(@inspected) { @inspected } else { :snail(lefty) }

// The moves of this week can be taken back.
var history = undo.History<Game>.new()

// Typing in a label is one step to undo, however many letters it has, until the field is left.
var typing_in: ClutchId? = none

pub live can_undo = @history.can_undo()

// Why the last claim was a blot, until that's closed or anything else is done to the game.
pub var what_if: WhatIf? = none

pub fn close_what_if() { @what_if = none }

// The game as it was when it was won here, until the player has seen the ending.
var just_won: Game? = none

// The clutch that the ending is about. There's none once another tab has played on.
pub live celebrated = if @just_won == @game { @game.winning_clutch() } else { none }

pub fn end_celebration() { @just_won = none }

// Returns false if the player would rather stay. The ending offers that choice itself, so there's
// no second question there.
pub fn start(story: Story) -> Bool {
  seed = Seed.wrap(Random.below(1 << 32))
  loop {
    seen = copy @game
    if not seen.is_untouched() and @just_won != seen and not await confirm_leaving() {
      return false
    }

    var next = Game(story, seed)
    if seen.own_chart() is not none { next.take_chart() }
    if replace_game(seen, next) { break }
  }

  forget_moves()
  end_celebration()
  @clicked = []
  inspect(:snail(lefty))
  true
}

fn confirm_leaving() -> Bool {
  await dialog.confirm(
    "Leave this tank?",
    detail: "Its snails and its chart will be gone.",
    accept: "Leave it",
    is_destructive: true,
  )
}

pub live can_switch_chart = @is_own_chart or @game.is_untouched()

// The switch stays as it is if the player declines, or if another tab turns out to have moved on.
pub action switch_chart() {
  skip if running

  seen = copy @game
  var next = copy seen
  if @is_own_chart {
    if not seen.is_untouched() and not await confirm_giving_up() { return }
    next.give_up_chart()
  } else {
    next.take_chart()
  }

  if not replace_game(seen, next) { return }
  forget_moves()
  record_discoveries()
}

fn confirm_giving_up() -> Bool {
  await dialog.confirm(
    "Let the page keep the chart?",
    detail: "It will ink all that's proved, and give the odds. Your own chart will be gone, and you can't take it back in this game.",
    accept: "Give it up",
    is_destructive: true,
  )
}

pub fn inspect(entry: Subject) { @inspected = entry }

// A third snail takes the second's place, so that several partners can be tried for the first.
pub fn toggle_pick(id: SnailId) {
  inspect(:snail(id))
  @clicked = if @picked.has(id) {
    @picked.filter(other => other != id)
  } else {
    @picked.first_items(1).list() + [id]
  }
}

pub fn can(move: Move) -> Bool { @game.refusal(move) is none }

pub fn play(move: Move) {
  check_save()
  close_what_if()

  // The page only offers moves that can be made, so one is refused only if another tab got in
  // first.
  before = @saved.change(it => {
    earlier = copy it
    it.play(move)
    earlier
  }) catch _ {
    return
  }

  if before.winning_clutch() is none and @game.winning_clutch() is not none {
    @just_won = @game
    trophies.record_win(@game.story, @game.week)
    if @score is some(tally) and tally.is_clean() { trophies.record_clean_chart(@game.story) }
  }

  record_discoveries()
  typed_in = label_typed_in(before, move)
  if typed_in is none or typed_in != @typing_in { @history.record(before) }
  @typing_in = typed_in
  match move {
    :pair(_, _) => @clicked = []
    :lift(_) | :collect => inspect(:snail(@game.pets.size - 1))
    :next_week => forget_moves()
    else => {}
  }
}

// A blot is no step to undo, and nor is a claim that's already in ink.
pub fn claim_gene(about: Subject, claimed: Claim) {
  seen = copy @game
  var next = copy seen
  is_inked = next.claim_gene(about, claimed)
  if not replace_game(seen, next) { return }
  if is_inked and next != seen { @history.record(seen) }
  end_typing()
  @what_if = @game.what_if(about, claimed)
  record_discoveries()
}

pub fn guess_for(id: SnailId) -> Pair? { @own_chart?.guesses.get(id) }

pub fn pencil(id: SnailId, guess: Pair?) {
  seen = copy @game
  var next = copy seen
  next.pencil(id, guess)
  if next != seen and replace_game(seen, next) { @history.record(seen) }
  end_typing()
}

fn record_discoveries() {
  trophies.record_discoveries(discoveries.found_in(@game, @proved))
}

fn label_typed_in(before: Game, move: Move) -> ClutchId? {
  :relabel(id, label) = move else return none
  if label.tape == before.broods[id].label.tape { id } else { none }
}

pub fn end_typing() { @typing_in = none }

pub fn take_back() {
  var earlier = copy @game
  if @history.undo(edit earlier) {
    earlier.keep_blots_of(@game)
    _ = replace_game(@game, earlier)
  }

  end_typing()
  @clicked = []
}

// Saves `next` only if `seen` is still the saved game. If another tab has moved on without this one
// hearing of it, the page catches up instead.
fn replace_game(take seen: Game, take next: Game) -> Bool {
  check_save()
  close_what_if()
  @saved.change(it => {
    if it != seen { fail Overtaken {} }
    it = copy next
  }) catch _ {
    return false
  }

  true
}

type Overtaken {}

fn forget_moves() {
  @history.clear()
  close_what_if()
  end_typing()
}

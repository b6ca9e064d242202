// Who keeps a game's chart, and what the player can write on it.
part of game

// This is none while the page keeps the chart.
pub fn Game.own_chart(self) -> read OwnChart? {
  if @charting is :by_player(own) { own } else { none }
}

// Each snail's two genes as the chart writes them, whoever keeps it.
pub fn Game.written_genes(self) -> List<[Gene?; 2]> {
  // No chart ever misleads the player about the snails that are really there.
  claim result.size == @pets.size
  claim every id, written in result { describes(written, @family.true_genes()[id]) }

  // The player's shows just the player's ink.
  claim if @charting is :by_player(own) {
    every id, written in result { written == own.genes(id) }
  }

  own = @own_chart() else return marks(@records()).map(mark => mark.genes())
  List.filled_by(@pets.size, id => own.genes(id))
}

// This does nothing if it's too late.
pub fn Game.take_chart(edit self) {
  claim @charting == old @charting or (@charting is :by_player(own) and own.ink.is_empty())

  if @is_untouched() { @charting = :by_player(OwnChart()) }
}

pub fn Game.give_up_chart(edit self) {
  @charting = if @is_untouched() { :by_page } else { :given_up }
}

// Returns true if the claim is inked, and false if it's a blot.
pub fn Game.claim_gene(edit self, about: Subject, claimed: Claim) -> Bool {
  require @charting is :by_player(_) and @records().has(about)

  // A claim is inked exactly when it's true of all the genes that could have left these records.
  claim result == every genes: List<Genes> {
    if @records().allow(genes) { holds(@records(), @broods, genes, about, claimed) }
  }

  claim result == (@what_if(about, claimed) is none)

  // Nothing else is inked or rubbed out, and a claim that's refused leaves this week's blot.
  claim old @charting is :by_player(was)
    and @charting is :by_player(own)
    and own.has_inked(about, claimed) == result
    and if result {
      own.has_taken_ink(was, @records(), about, claimed)
    } else {
      own.has_taken_blot(was, @records(), @week, about, claimed)
    }

  // What's already in ink can't be refused.
  prove if @charting is :by_player(own) and own.has_inked(about, claimed) {
    is_proved(@records(), @broods, about, claimed)
  }

  // If it isn't proved, its what-if is the example.
  prove if @what_if(about, claimed) is some(found) {
    @records().allow(found.genes) and not holds(@records(), @broods, found.genes, about, claimed)
  }

  if edit @charting is :by_player(own) {
    return own.judge(@family.records, @broods, @week, about, claimed)
  }

  panic("the player keeps the chart")
}

// Why a claim would be a blot, or none if it would be inked.
pub fn Game.what_if(self, about: Subject, claimed: Claim) -> WhatIf? {
  require @records().has(about)
  claim if result is some(found) { found.refutes(@records(), @broods, about, claimed) }

  find_what_if(@records(), @broods, about, claimed)
}

// A guess of none erases the one that's there.
pub fn Game.pencil(edit self, id: SnailId, guess: Pair?) {
  require id < @pets.size
    and @charting is :by_player(own)
    and if guess is some(pair) { own.can_guess(id, pair) }
  claim old @charting is :by_player(was)
    and @charting is :by_player(own)
    and own.has_taken_guess(was, id, guess)

  if edit @charting is :by_player(own) { own.pencil(id, guess) }
}

// Undo goes back to an earlier game, and the blots come along.
pub fn Game.keep_blots_of(edit self, later: Game) {
  claim if old @charting is :by_player(was) and later.charting is :by_player(blotted) {
    @charting is :by_player(own) and own.has_taken_blots_of(was, blotted)
  }

  if edit @charting is :by_player(own) and later.charting is :by_player(blotted) {
    own.keep_blots_of(blotted)
  }
}

// Ink never misleads the player, about the real snails or any that could still come out of a jar,
// and none of a clutch's snails is ever without its ink.
pub proof fn ink_is_true(game: Game, about: Subject, claimed: Claim) {
  require game.records().has(about)
  claim if game.charting is :by_player(own) and own.has_inked(about, claimed) {
    holds(game.records(), game.broods, game.family.true_genes(), about, claimed)
      and every id: SnailId {
        if game.records().includes(about, id) { own.has_inked(:snail(id), claimed) }
      }
  }
}

// A move leaves the same snails, hatchings and tank, whoever keeps the chart and whatever is on it.
pub proof fn charting_changes_no_move(game: Game, move: Move) {
  claim if outcome(game, move) returns kept
      and outcome(Game { ..game, charting: :by_page }, move) returns plain {
    kept == plain
  }
}

// All that a move leaves but the chart, or none if it's refused. Only the claim above needs this.
fn outcome(take game: Game, move: Move) -> Game? {
  game.play(move) catch _ { return none }
  Game { ..game, charting: :by_page }
}

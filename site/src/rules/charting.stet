// Who keeps a game's chart, and what the player can write on it.
part of game

// This is none while the page keeps the chart.
pub fn Game.own_chart(self) -> read OwnChart? {
  if @charting is :by_player(own) { own } else { none }
}

// Each snail's two genes as the chart writes them, whoever keeps it.
pub fn Game.written_genes(self) -> List<[Gene?; 2]> {
  // No chart ever misleads the player about the snails that are really there.
  claim result.size == @pets.size
  claim every id, written in result { describes(written, @family.true_genes()[id]) }

  // The player's shows just the player's ink.
  claim if @charting is :by_player(own) {
    every id, written in result { written == own.genes(id) }
  }

  own = @own_chart() else return marks(@records()).map(mark => mark.genes())
  List.filled_by(@pets.size, id => own.genes(id))
}

// This does nothing if it's too late.
pub fn Game.take_chart(edit self) {
  claim identical(self, Game { ..old self, charting: @charting })
  claim @charting == old @charting or (@charting is :by_player(own) and own.ink.is_empty())

  if @is_untouched() { @charting = :by_player(OwnChart()) }
}

pub fn Game.give_up_chart(edit self) {
  claim identical(self, Game { ..old self, charting: @charting })

  @charting = if @is_untouched() { :by_page } else { :given_up }
}

// Returns true if the claim is inked, and false if it's a blot.
pub fn Game.claim_gene(edit self, id: SnailId, claimed: Claim) -> Bool {
  require @charting is :by_player(_) and id < @pets.size
  claim identical(self, Game { ..old self, charting: @charting })

  // A claim is inked exactly when it's true of all the genes that could have left these records.
  claim result == every genes: List<Genes> {
    if @records().allow(genes) { claimed.is_true_of(genes[id]) }
  }

  claim result == (@what_if(:snail(id), claimed) is none)

  // Nothing else is inked or rubbed out, and a claim that's refused leaves this week's blot.
  spec blot = Blot {
    week: old @week,
    snail: id,
    clutch: (old self).records().snails[id].clutch,
    claimed,
  }

  claim old @charting is :by_player(was)
    and @charting is :by_player(own)
    and own.has_inked(id, claimed) == result
    and (own.ink == was.ink or own.ink == was.ink + [Ink { snail: id, claimed }])
    and own.blots == if result or was.blots.has(blot) { was.blots } else { was.blots + [blot] }
    and own.clutch_ink == was.clutch_ink
    and own.clutch_blots == was.clutch_blots

  // If it isn't proved, its what-if is the example.
  prove if what_if(@records(), id, claimed) is some(genes) {
    @records().allow(genes) and not claimed.is_true_of(genes[id])
  }

  if edit @charting is :by_player(own) { return own.judge(@family.records, @week, id, claimed) }
  panic("the player keeps the chart")
}

// The same, for every snail that has been lifted from a clutch, or still can be.
pub fn Game.claim_for_clutch(edit self, id: ClutchId, claimed: Claim) -> Bool {
  require @charting is :by_player(_) and id < @broods.size
  claim identical(self, Game { ..old self, charting: @charting })

  // It's inked exactly when all the genes that could have left these records make it true of each.
  spec can_lift_more = old @broods[id].place != :garden
  claim result == every genes: List<Genes> {
    if @records().allow(genes) {
      is_true_of_clutch(@records(), genes, id, can_lift_more, claimed)
    }
  }

  claim result == (@what_if(:clutch(id), claimed) is none)
  claim old @charting is :by_player(was)
    and @charting is :by_player(own)
    and own.has_inked_clutch(id, claimed) == result
    and if result {
      own.has_taken_claim(was, @records(), id, claimed)
    } else {
      own.has_taken_blot(was, ClutchBlot { week: @week, clutch: id, claimed })
    }

  has_more = @broods[id].is_kept()

  // What's already in ink can't be refused.
  prove if @charting is :by_player(own) and own.has_inked_clutch(id, claimed) {
    what_if_for_clutch(@records(), id, has_more, claimed) is none
  }

  if edit @charting is :by_player(own) {
    return own.judge_clutch(@family.records, @week, id, has_more, claimed)
  }

  panic("the player keeps the chart")
}

// Why a claim would be a blot, or none if it would be inked.
pub fn Game.what_if(self, about: Subject, claimed: Claim) -> WhatIf? {
  require match about {
    :snail(id) => id < @pets.size
    :clutch(id) => id < @broods.size
  }

  claim if result is some(found) {
    match about {
      :snail(id) => found.exception == :snail(id)
        and @records().allow(found.genes)
        and not claimed.is_true_of(found.genes[id])
      :clutch(id) => found.refutes(@records(), id, @broods[id].place != :garden, claimed)
    }
  }

  match about {
    :snail(id) => WhatIf { genes: try what_if(@records(), id, claimed), exception: :snail(id) }
    :clutch(id) => what_if_for_clutch(@records(), id, @broods[id].is_kept(), claimed)
  }
}

// A guess of none erases the one that's there.
pub fn Game.pencil(edit self, id: SnailId, guess: Pair?) {
  require id < @pets.size
    and @charting is :by_player(own)
    and if guess is some(pair) { own.can_guess(id, pair) }
  claim identical(self, Game { ..old self, charting: @charting })
  claim old @charting is :by_player(was)
    and @charting is :by_player(own)
    and own.ink == was.ink
    and own.blots == was.blots
    and own.clutch_ink == was.clutch_ink
    and own.clutch_blots == was.clutch_blots

  if edit @charting is :by_player(own) { own.pencil(id, guess) }
}

// Undo goes back to an earlier game, and the blots come along.
pub fn Game.keep_blots_of(edit self, later: Game) {
  claim identical(self, Game { ..old self, charting: @charting })
  claim if old @charting is :by_player(was) and later.charting is :by_player(blotted) {
    @charting is :by_player(own)
      and own.ink == was.ink
      and own.guesses == was.guesses
      and own.clutch_ink == was.clutch_ink
      and own.blots == blotted.blots
      and own.clutch_blots == blotted.clutch_blots
  }

  if edit @charting is :by_player(own) and later.charting is :by_player(blotted) {
    own.keep_blots_of(blotted)
  }
}

// A clutch's ink never misleads the player, about its real snails or any that could still come out
// of its jar, and none of its snails is ever without it.
pub proof fn clutch_ink_is_true(game: Game, id: ClutchId, claimed: Claim) {
  require id < game.broods.size
  claim if game.charting is :by_player(own) and own.has_inked_clutch(id, claimed) {
    is_true_of_clutch(game.records(), game.family.true_genes(), id, game.is_in_jar(id), claimed)
      and every i, snail in game.records().snails {
        if snail.clutch == id { own.has_inked(i, claimed) }
      }
  }
}

// A move leaves the same snails, hatchings and tank, whoever keeps the chart and whatever is on it.
pub proof fn charting_changes_no_move(game: Game, move: Move) {
  claim if outcome(game, move) returns kept
      and outcome(Game { ..game, charting: :by_page }, move) returns plain {
    kept == plain
  }
}

// All that a move leaves but the chart, or none if it's refused. Only the claim above needs this.
fn outcome(take game: Game, move: Move) -> Game? {
  game.play(move) catch _ { return none }
  Game { ..game, charting: :by_page }
}

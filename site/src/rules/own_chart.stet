// The chart as a player keeps it. Like the marks, it works from the records alone, so no verdict
// can depend on a hidden gene.
import json { Json }
import ./gene_claims { find_what_if, is_proved, is_proved_of_eggs }
import ./genes { Claim, Gene, Pair }
import ./marks { Mark, marks }
import ./records { ClutchId, Records, SnailId, Subject }
import ./tank { Brood, Week }

part chart_changes

// Who keeps the chart. Once a player has given it up, the page does for the rest of that game.
pub type Charting = by_page | by_player(OwnChart) | given_up

// Saved games keep what's about snails and what's about clutches in separate lists, so ink and
// blots each have two shapes here. The methods take a Subject, and choose the list.
pub data SnailInk { snail: SnailId, claimed: Claim }

// Each of the clutch's snails has the ink too, from the moment that it's lifted.
pub data ClutchInk { clutch: ClutchId, claimed: Claim }

// After an Undo another snail can have the same number, so `clutch` says which one this was.
pub data SnailBlot { week: Week, snail: SnailId, clutch: ClutchId?, claimed: Claim }

pub data ClutchBlot { week: Week, clutch: ClutchId, claimed: Claim }

pub type OwnChart {
  pub readonly ink: List<SnailInk>,
  pub readonly guesses: Map<SnailId, Pair>,
  pub readonly blots: List<SnailBlot>,
  pub readonly clutch_ink: List<ClutchInk> = [],
  pub readonly clutch_blots: List<ClutchBlot> = [],
}
  // No guess stands against its snail's ink.
  // allow(slow-guard): A snail has at most one guess and two inks.
  claim every snail, guess in @guesses { fits_ink(@ink, snail, guess) }

pub OwnChart is Json

pub fn OwnChart.new() -> OwnChart { OwnChart { ink: [], guesses: Map(), blots: [] } }

// Whether these records prove all of the ink, and have a snail for each guess.
pub fn OwnChart.rests_on(self, records: Records, broods: [Brood]) -> Bool {
  require broods.size == records.clutches.size
  claim result
    == ((every it in @ink {
      it.snail < records.snails.size and marks(records)[it.snail].proves(it.claimed)
    })
      and (every snail, _ in @guesses { snail < records.snails.size })
      and every it in @clutch_ink { @covers_clutch(records, broods, it) })

  proved = marks(records)
  @ink.all(it => it.snail < proved.size and proved[it.snail].proves(it.claimed))
    and @guesses.all((snail, _) => snail < proved.size)
    and @clutch_ink.all(it => {
      clutch = records.clutches.get(it.clutch) else return false
      records.young_of(it.clutch).all(snail => @has_inked(:snail(snail), it.claimed))
        and (not broods[it.clutch].is_kept() or is_proved_of_eggs(proved, clutch, it.claimed))
    })
}

// A clutch's ink has to be on each of its snails, and be proved of any that can still be lifted.
pub spec fn OwnChart.covers_clutch(self, records: Records, broods: [Brood], it: ClutchInk) -> Bool {
  require broods.size == records.clutches.size

  it.clutch < broods.size
    and (every id, snail in records.snails {
      if snail.clutch == it.clutch { @has_inked(:snail(id), it.claimed) }
    })
    and (broods[it.clutch].place == :garden
      or is_proved_of_eggs(marks(records), records.clutches[it.clutch], it.claimed))
}

// Two Ls in ink are an L in ink too.
pub fn OwnChart.has_inked(self, about: Subject, claimed: Claim) -> Bool {
  @has_exactly(about, claimed) or (claimed == :left and @has_exactly(about, :two_lefts))
}

fn OwnChart.has_exactly(self, about: Subject, claimed: Claim) -> Bool {
  match about {
    :snail(snail) => @ink.has(SnailInk { snail, claimed })
    :clutch(clutch) => @clutch_ink.has(ClutchInk { clutch, claimed })
  }
}

// A snail's two genes as this chart writes them, with R first, and none for one that isn't inked.
pub fn OwnChart.genes(self, snail: SnailId) -> [Gene?; 2] {
  spec right = @ink.has(SnailInk { snail, claimed: :right })
  spec left = @ink.has(SnailInk { snail, claimed: :left })
  spec two_lefts = @ink.has(SnailInk { snail, claimed: :two_lefts })
  claim result[0] == if two_lefts { :left } else if right { :right } else { none }
  claim result[1] == if two_lefts or left { :left } else { none }

  if @has_inked(:snail(snail), :two_lefts) { return [:left, :left] }
  [
    if @has_inked(:snail(snail), :right) { :right } else { none },
    if @has_inked(:snail(snail), :left) { :left } else { none },
  ]
}

// Returns true if the claim is inked, and false if it's a blot.
pub fn OwnChart.judge(
  edit self,
  records: Records,
  broods: [Brood],
  week: Week,
  about: Subject,
  claimed: Claim,
) -> Bool {
  require records.has(about) and broods.size == records.clutches.size
  claim result == is_proved(records, broods, about, claimed)
  claim if result {
    @has_taken_ink(old self, records, about, claimed)
  } else {
    @has_taken_blot(old self, records, week, about, claimed)
  }

  is_inked = find_what_if(records, broods, about, claimed) is none
  if is_inked {
    @add_ink(records, about, claimed)
  } else {
    @add_blot(records, week, about, claimed)
  }

  is_inked
}

fn OwnChart.add_ink(edit self, records: Records, about: Subject, claimed: Claim) {
  match about {
    :snail(snail) => @write(snail, claimed)
    :clutch(clutch) => {
      @write_each(records.young_of(clutch), claimed)
      if not @has_inked(about, claimed) { @clutch_ink.push(ClutchInk { clutch, claimed }) }
    }
  }
}

fn OwnChart.add_blot(edit self, records: Records, week: Week, about: Subject, claimed: Claim) {
  match about {
    :snail(snail) => {
      blot = SnailBlot { week, snail, clutch: records.snails[snail].clutch, claimed }
      if not @blots.has(blot) { @blots.push(blot) }
    }
    :clutch(clutch) => {
      blot = ClutchBlot { week, clutch, claimed }
      if not @clutch_blots.has(blot) { @clutch_blots.push(blot) }
    }
  }
}

// Gives a snail that has just been lifted whatever has been inked for its clutch.
pub fn OwnChart.ink_lifted(edit self, snail: SnailId, clutch: ClutchId) {
  proved require @ink.all(it => it.snail != snail) and not @guesses.has(snail)
  claim @has_taken_snail(old self, snail, clutch)

  if @has_inked(:clutch(clutch), :right) { @write(snail, :right) }
  if @has_inked(:clutch(clutch), :left) { @write(snail, :left) }
  if @has_inked(:clutch(clutch), :two_lefts) { @write(snail, :two_lefts) }
}

fn OwnChart.write_each(edit self, snails: [SnailId], claimed: Claim) {
  claim @has_written(old self, snails, claimed)

  for snail in snails { @write(snail, claimed) }
}

fn OwnChart.write(edit self, snail: SnailId, claimed: Claim) {
  if @has_inked(:snail(snail), claimed) { return }
  @guesses.retain((other, guess) => other != snail or agrees(claimed, guess))
  @ink.push(SnailInk { snail, claimed })
}

table agrees(claimed: Claim, guess: Pair) -> Bool {
  :right     | :both_right or :one_of_each => true
  :left      | :one_of_each or :both_left  => true
  :two_lefts | :both_left                  => true
  _          | _                           => false
}

claim every claimed: Claim {
  every guess: Pair { agrees(claimed, guess) == claimed.is_true_of(guess.genes) }
}

// A guess is held to the player's own ink, and never to the clutches.
pub fn OwnChart.can_guess(self, snail: SnailId, guess: Pair) -> Bool {
  fits_ink(@ink, snail, guess)
}

fn fits_ink(ink: [SnailInk], snail: SnailId, guess: Pair) -> Bool {
  ink.all(it => it.snail != snail or agrees(it.claimed, guess))
}

// A guess of none erases the one that's there.
pub fn OwnChart.pencil(edit self, snail: SnailId, guess: Pair?) {
  require if guess is some(pair) { @can_guess(snail, pair) }
  claim @has_taken_guess(old self, snail, guess)

  match guess {
    some(pair) => @guesses[snail] = pair
    none => _ = @guesses.swap_remove(snail)
  }
}

pub fn OwnChart.keep_blots_of(edit self, later: OwnChart) {
  @blots = later.blots
  @clutch_blots = later.clutch_blots
}

// The first two count genes, so two Ls are two.
pub data Score { inked: Int, proved: Int, blots: Int }

pub fn OwnChart.score(self, proved: [Mark]) -> Score {
  Score {
    inked: List.filled_by(proved.size, id => count_written(@genes(id))).sum(),
    proved: proved.sum(mark => count_written(mark.genes())),
    blots: @blots.size + @clutch_blots.size,
  }
}

pub fn Score.is_clean(self) -> Bool { @inked == @proved and @blots == 0 }

fn count_written(genes: [Gene?]) -> Int { genes.count(gene => gene is not none) }

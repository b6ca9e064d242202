// The chart as a player keeps it. Like the marks, it works from the records alone, so no verdict
// can depend on a hidden gene.
import json { Json }
import ./genes { Claim, Gene, Pair }
import ./marks { Mark, marks }
import ./records { ClutchId, Records, SnailId }
import ./tank { Week }

// Who keeps the chart. Once a player has given it up, the page does for the rest of that game.
pub type Charting = by_page | by_player(OwnChart) | given_up

pub data Ink { snail: SnailId, claimed: Claim }

// After an Undo another snail can have the same number, so `clutch` says which one this was.
pub data Blot { week: Week, snail: SnailId, clutch: ClutchId?, claimed: Claim }

pub type OwnChart {
  pub readonly ink: List<Ink>,
  pub readonly guesses: Map<SnailId, Pair>,
  pub readonly blots: List<Blot>,
}
  // No guess stands against its snail's ink.
  // allow(slow-guard): Each guess and each ink was a click, and a snail has at most one and two.
  claim every snail, guess in @guesses { fits_ink(@ink, snail, guess) }

pub OwnChart is Json

pub fn OwnChart.new() -> OwnChart { OwnChart { ink: [], guesses: Map(), blots: [] } }

// Whether these records prove all of the ink, and have a snail for each guess.
pub fn OwnChart.rests_on(self, records: Records) -> Bool {
  proved = marks(records)
  @ink.all(it => it.snail < proved.size and proved[it.snail].proves(it.claimed))
    and @guesses.all((snail, _) => snail < proved.size)
}

// Two Ls in ink are an L in ink too.
pub fn OwnChart.has_inked(self, snail: SnailId, claimed: Claim) -> Bool {
  @ink.has(Ink { snail, claimed })
    or (claimed == :left and @ink.has(Ink { snail, claimed: :two_lefts }))
}

// A snail's two genes as this chart writes them, with R first, and none for one that isn't inked.
pub fn OwnChart.genes(self, snail: SnailId) -> [Gene?; 2] {
  spec right = @ink.has(Ink { snail, claimed: :right })
  spec left = @ink.has(Ink { snail, claimed: :left })
  spec two_lefts = @ink.has(Ink { snail, claimed: :two_lefts })
  claim result[0] == if two_lefts { :left } else if right { :right } else { none }
  claim result[1] == if two_lefts or left { :left } else { none }

  if @has_inked(snail, :two_lefts) { return [:left, :left] }
  [
    if @has_inked(snail, :right) { :right } else { none },
    if @has_inked(snail, :left) { :left } else { none },
  ]
}

// Returns true if the claim is inked, and false if it's a blot.
pub fn OwnChart.judge(
  edit self,
  records: Records,
  week: Week,
  snail: SnailId,
  claimed: Claim,
) -> Bool {
  require snail < records.snails.size
  claim result == marks(records)[snail].proves(claimed)

  // The claim is all that's inked, and only a guess that it contradicts is erased.
  spec is_new = result and not (old self).has_inked(snail, claimed)
  claim @ink == if is_new { old @ink + [Ink { snail, claimed }] } else { old @ink }
  claim every other: SnailId {
    was = (old @guesses).get(other)
    is_erased =
      result and other == snail and was is some(guess) and not claimed.is_true_of(guess.genes)
    @guesses.get(other) == if is_erased { none } else { was }
  }

  // A refused claim is one blot in a week, however often it's made.
  spec refused = Blot { week, snail, clutch: records.snails[snail].clutch, claimed }
  claim @blots
    == if result or (old @blots).has(refused) { old @blots } else { old @blots + [refused] }

  if not marks(records)[snail].proves(claimed) {
    blot = Blot { week, snail, clutch: records.snails[snail].clutch, claimed }
    if not @blots.has(blot) { @blots.push(blot) }
    return false
  }

  if not @has_inked(snail, claimed) {
    @guesses.retain((other, guess) => other != snail or agrees(claimed, guess))
    @ink.push(Ink { snail, claimed })
  }

  true
}

table agrees(claimed: Claim, guess: Pair) -> Bool {
  :right     | :both_right or :one_of_each => true
  :left      | :one_of_each or :both_left  => true
  :two_lefts | :both_left                  => true
  _          | _                           => false
}

claim every claimed: Claim {
  every guess: Pair { agrees(claimed, guess) == claimed.is_true_of(guess.genes) }
}

// A guess is held to the player's own ink, and never to the clutches.
pub fn OwnChart.can_guess(self, snail: SnailId, guess: Pair) -> Bool {
  fits_ink(@ink, snail, guess)
}

fn fits_ink(ink: [Ink], snail: SnailId, guess: Pair) -> Bool {
  ink.all(it => it.snail != snail or agrees(it.claimed, guess))
}

// A guess of none erases the one that's there.
pub fn OwnChart.pencil(edit self, snail: SnailId, guess: Pair?) {
  require if guess is some(pair) { @can_guess(snail, pair) }
  claim @ink == old @ink and @blots == old @blots
  claim every other: SnailId {
    @guesses.get(other) == if other == snail { guess } else { (old @guesses).get(other) }
  }

  match guess {
    some(pair) => @guesses[snail] = pair
    none => _ = @guesses.swap_remove(snail)
  }
}

pub fn OwnChart.keep_blots_of(edit self, later: OwnChart) { @blots = later.blots }

// The first two count genes, so two Ls are two.
pub data Score { inked: Int, proved: Int, blots: Int }

pub fn OwnChart.score(self, proved: [Mark]) -> Score {
  Score {
    inked: List.filled_by(proved.size, id => count_written(@genes(id))).sum(),
    proved: proved.sum(mark => count_written(mark.genes())),
    blots: @blots.size,
  }
}

pub fn Score.is_clean(self) -> Bool { @inked == @proved and @blots == 0 }

fn count_written(genes: [Gene?]) -> Int { genes.count(gene => gene is not none) }

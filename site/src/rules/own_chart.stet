// The chart as a player keeps it. Like the marks, it works from the records alone, so no verdict
// can depend on a hidden gene.
import json { Json }
import ./clutch_claims { is_proved_of_eggs, what_if_for_clutch }
import ./genes { Claim, Gene, Pair }
import ./marks { Mark, marks }
import ./records { ClutchId, Records, SnailId }
import ./tank { Brood, Week }

// Who keeps the chart. Once a player has given it up, the page does for the rest of that game.
pub type Charting = by_page | by_player(OwnChart) | given_up

pub data Ink { snail: SnailId, claimed: Claim }

// After an Undo another snail can have the same number, so `clutch` says which one this was.
pub data Blot { week: Week, snail: SnailId, clutch: ClutchId?, claimed: Claim }

// A claim about a whole clutch. Each of its snails has the ink too, from the moment that it's
// lifted.
pub data ClutchInk { clutch: ClutchId, claimed: Claim }

pub data ClutchBlot { week: Week, clutch: ClutchId, claimed: Claim }

pub type OwnChart {
  pub readonly ink: List<Ink>,
  pub readonly guesses: Map<SnailId, Pair>,
  pub readonly blots: List<Blot>,
  pub readonly clutch_ink: List<ClutchInk> = [],
  pub readonly clutch_blots: List<ClutchBlot> = [],
}
  // No guess stands against its snail's ink.
  // allow(slow-guard): A snail has at most one guess and two inks.
  claim every snail, guess in @guesses { fits_ink(@ink, snail, guess) }

pub OwnChart is Json

pub fn OwnChart.new() -> OwnChart { OwnChart { ink: [], guesses: Map(), blots: [] } }

// Whether these records prove all of the ink, and have a snail for each guess.
pub fn OwnChart.rests_on(self, records: Records, broods: [Brood]) -> Bool {
  require broods.size == records.clutches.size
  claim result
    == ((every it in @ink {
      it.snail < records.snails.size and marks(records)[it.snail].proves(it.claimed)
    })
      and (every snail, _ in @guesses { snail < records.snails.size })
      and every it in @clutch_ink { @covers_clutch(records, broods, it) })

  proved = marks(records)
  @ink.all(it => it.snail < proved.size and proved[it.snail].proves(it.claimed))
    and @guesses.all((snail, _) => snail < proved.size)
    and @clutch_ink.all(it => {
      clutch = records.clutches.get(it.clutch) else return false
      records.young_of(it.clutch).all(snail => @has_inked(snail, it.claimed))
        and (not broods[it.clutch].is_kept() or is_proved_of_eggs(proved, clutch, it.claimed))
    })
}

// A clutch's ink has to be on each of its snails, and be proved of any that can still be lifted.
pub spec fn OwnChart.covers_clutch(self, records: Records, broods: [Brood], it: ClutchInk) -> Bool {
  require broods.size == records.clutches.size

  it.clutch < broods.size
    and (every id, snail in records.snails {
      if snail.clutch == it.clutch { @has_inked(id, it.claimed) }
    })
    and (broods[it.clutch].place == :garden
      or is_proved_of_eggs(marks(records), records.clutches[it.clutch], it.claimed))
}

// Two Ls in ink are an L in ink too.
pub fn OwnChart.has_inked(self, snail: SnailId, claimed: Claim) -> Bool {
  @ink.has(Ink { snail, claimed })
    or (claimed == :left and @ink.has(Ink { snail, claimed: :two_lefts }))
}

pub fn OwnChart.has_inked_clutch(self, clutch: ClutchId, claimed: Claim) -> Bool {
  @clutch_ink.has(ClutchInk { clutch, claimed })
    or (claimed == :left and @clutch_ink.has(ClutchInk { clutch, claimed: :two_lefts }))
}

// A snail's two genes as this chart writes them, with R first, and none for one that isn't inked.
pub fn OwnChart.genes(self, snail: SnailId) -> [Gene?; 2] {
  spec right = @ink.has(Ink { snail, claimed: :right })
  spec left = @ink.has(Ink { snail, claimed: :left })
  spec two_lefts = @ink.has(Ink { snail, claimed: :two_lefts })
  claim result[0] == if two_lefts { :left } else if right { :right } else { none }
  claim result[1] == if two_lefts or left { :left } else { none }

  if @has_inked(snail, :two_lefts) { return [:left, :left] }
  [
    if @has_inked(snail, :right) { :right } else { none },
    if @has_inked(snail, :left) { :left } else { none },
  ]
}

// Returns true if the claim is inked, and false if it's a blot.
pub fn OwnChart.judge(
  edit self,
  records: Records,
  week: Week,
  snail: SnailId,
  claimed: Claim,
) -> Bool {
  require snail < records.snails.size
  claim result == marks(records)[snail].proves(claimed)
  claim @clutch_ink == old @clutch_ink and @clutch_blots == old @clutch_blots

  // The claim is all that's inked, and only a guess that it contradicts is erased.
  spec is_new = result and not (old self).has_inked(snail, claimed)
  claim @ink == if is_new { old @ink + [Ink { snail, claimed }] } else { old @ink }
  claim every other: SnailId {
    was = (old @guesses).get(other)
    is_erased =
      result and other == snail and was is some(guess) and not claimed.is_true_of(guess.genes)
    @guesses.get(other) == if is_erased { none } else { was }
  }

  // A refused claim is one blot in a week, however often it's made.
  spec refused = Blot { week, snail, clutch: records.snails[snail].clutch, claimed }
  claim @blots
    == if result or (old @blots).has(refused) { old @blots } else { old @blots + [refused] }

  if not marks(records)[snail].proves(claimed) {
    blot = Blot { week, snail, clutch: records.snails[snail].clutch, claimed }
    if not @blots.has(blot) { @blots.push(blot) }
    return false
  }

  @write(snail, claimed)
  true
}

// The same, for all of a clutch's snails, and for those to come if it `has_more`.
pub fn OwnChart.judge_clutch(
  edit self,
  records: Records,
  week: Week,
  clutch: ClutchId,
  has_more: Bool,
  claimed: Claim,
) -> Bool {
  require clutch < records.clutches.size
  claim result == (what_if_for_clutch(records, clutch, has_more, claimed) is none)
  claim if result {
    @has_taken_claim(old self, records, clutch, claimed)
  } else {
    @has_taken_blot(old self, ClutchBlot { week, clutch, claimed })
  }

  if what_if_for_clutch(records, clutch, has_more, claimed) is not none {
    blot = ClutchBlot { week, clutch, claimed }
    if not @clutch_blots.has(blot) { @clutch_blots.push(blot) }
    return false
  }

  @write_each(records.young_of(clutch), claimed)
  if not @has_inked_clutch(clutch, claimed) { @clutch_ink.push(ClutchInk { clutch, claimed }) }
  true
}

// Whether the one change since `was` is this claim, in ink for the clutch and for each of its
// snails.
pub spec fn OwnChart.has_taken_claim(
  self,
  was: OwnChart,
  records: Records,
  clutch: ClutchId,
  claimed: Claim,
) -> Bool {
  @blots == was.blots
    and @clutch_blots == was.clutch_blots
    and @clutch_ink
      == (if was.has_inked_clutch(clutch, claimed) {
        was.clutch_ink
      } else {
        was.clutch_ink + [ClutchInk { clutch, claimed }]
      })
    and @has_written(was, records.young_of(clutch), claimed)
}

// Whether the one change since `was` is this blot, which counts once however often it's made.
pub spec fn OwnChart.has_taken_blot(self, was: OwnChart, blot: ClutchBlot) -> Bool {
  identical(self, OwnChart { ..was, clutch_blots: @clutch_blots })
    and @clutch_blots
      == if was.clutch_blots.has(blot) { was.clutch_blots } else { was.clutch_blots + [blot] }
}

// Whether the one change since `was` is that a new snail has just what's inked for its clutch.
pub spec fn OwnChart.has_taken_snail(
  self,
  was: OwnChart,
  snail: SnailId,
  clutch: ClutchId,
) -> Bool {
  @blots == was.blots
    and @clutch_blots == was.clutch_blots
    and @clutch_ink == was.clutch_ink
    and (every other: SnailId { @guesses.get(other) == was.guesses.get(other) })
    and every it: Ink {
      @ink.has(it)
        == if it.snail == snail {
          was.has_inked_clutch(clutch, it.claimed)
        } else {
          was.ink.has(it)
        }
    }
}

// Gives a snail that has just been lifted whatever has been inked for its clutch.
pub fn OwnChart.ink_lifted(edit self, snail: SnailId, clutch: ClutchId) {
  proved require @ink.all(it => it.snail != snail) and not @guesses.has(snail)
  claim @has_taken_snail(old self, snail, clutch)

  if @has_inked_clutch(clutch, :right) { @write(snail, :right) }
  if @has_inked_clutch(clutch, :left) { @write(snail, :left) }
  if @has_inked_clutch(clutch, :two_lefts) { @write(snail, :two_lefts) }
}

fn OwnChart.write_each(edit self, snails: [SnailId], claimed: Claim) {
  claim @has_written(old self, snails, claimed)

  for snail in snails { @write(snail, claimed) }
}

// Whether the only new ink since `was` is this claim for these snails, and just the guesses that it
// contradicts have gone.
spec fn OwnChart.has_written(self, was: OwnChart, snails: [SnailId], claimed: Claim) -> Bool {
  (every it: Ink {
    is_new = snails.has(it.snail) and it.claimed == claimed and not was.has_inked(it.snail, claimed)
    @ink.has(it) == (was.ink.has(it) or is_new)
  })
    and every snail: SnailId {
      is_erased =
        snails.has(snail) and was.guesses.get(snail) is some(guess) and not agrees(claimed, guess)
      @guesses.get(snail) == if is_erased { none } else { was.guesses.get(snail) }
    }
}

fn OwnChart.write(edit self, snail: SnailId, claimed: Claim) {
  if @has_inked(snail, claimed) { return }
  @guesses.retain((other, guess) => other != snail or agrees(claimed, guess))
  @ink.push(Ink { snail, claimed })
}

table agrees(claimed: Claim, guess: Pair) -> Bool {
  :right     | :both_right or :one_of_each => true
  :left      | :one_of_each or :both_left  => true
  :two_lefts | :both_left                  => true
  _          | _                           => false
}

claim every claimed: Claim {
  every guess: Pair { agrees(claimed, guess) == claimed.is_true_of(guess.genes) }
}

// A guess is held to the player's own ink, and never to the clutches.
pub fn OwnChart.can_guess(self, snail: SnailId, guess: Pair) -> Bool {
  fits_ink(@ink, snail, guess)
}

fn fits_ink(ink: [Ink], snail: SnailId, guess: Pair) -> Bool {
  ink.all(it => it.snail != snail or agrees(it.claimed, guess))
}

// A guess of none erases the one that's there.
pub fn OwnChart.pencil(edit self, snail: SnailId, guess: Pair?) {
  require if guess is some(pair) { @can_guess(snail, pair) }
  claim identical(self, OwnChart { ..old self, guesses: @guesses })
  claim every other: SnailId {
    @guesses.get(other) == if other == snail { guess } else { (old @guesses).get(other) }
  }

  match guess {
    some(pair) => @guesses[snail] = pair
    none => _ = @guesses.swap_remove(snail)
  }
}

pub fn OwnChart.keep_blots_of(edit self, later: OwnChart) {
  @blots = later.blots
  @clutch_blots = later.clutch_blots
}

// The first two count genes, so two Ls are two.
pub data Score { inked: Int, proved: Int, blots: Int }

pub fn OwnChart.score(self, proved: [Mark]) -> Score {
  Score {
    inked: List.filled_by(proved.size, id => count_written(@genes(id))).sum(),
    proved: proved.sum(mark => count_written(mark.genes())),
    blots: @blots.size + @clutch_blots.size,
  }
}

pub fn Score.is_clean(self) -> Bool { @inked == @proved and @blots == 0 }

fn count_written(genes: [Gene?]) -> Int { genes.count(gene => gene is not none) }

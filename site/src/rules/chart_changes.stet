// Each way in which the player's chart may change from what it `was`, with nothing else touched.
// The claims hold the code to these. None of this is run, and it's written apart from the code so
// that one slip can't change both.
part of own_chart

// The claim is in ink for a snail, or for a clutch and each of its snails.
pub spec fn OwnChart.has_taken_ink(
  self,
  was: OwnChart,
  records: Records,
  about: Subject,
  claimed: Claim,
) -> Bool {
  is_new = not was.has_inked(about, claimed)
  match about {
    :snail(snail) => identical(self, OwnChart { ..was, ink: @ink, guesses: @guesses })
      and @ink == with_new(was.ink, SnailInk { snail, claimed }, is_new)
      and @has_written(was, [snail], claimed)
    :clutch(clutch) => identical(self, OwnChart {
      ..was,
      ink: @ink,
      guesses: @guesses,
      clutch_ink: @clutch_ink,
    })
      and @clutch_ink == with_new(was.clutch_ink, ClutchInk { clutch, claimed }, is_new)
      and @has_written(was, records.young_of(clutch), claimed)
  }
}

// The snails' only new ink is this claim for these, and just the guesses that it contradicts have
// gone.
spec fn OwnChart.has_written(self, was: OwnChart, snails: [SnailId], claimed: Claim) -> Bool {
  (every it: SnailInk {
    is_new = snails.has(it.snail)
      and it.claimed == claimed
      and not was.has_inked(:snail(it.snail), claimed)
    @ink.has(it) == (was.ink.has(it) or is_new)
  })
    and every snail: SnailId {
      is_erased = snails.has(snail)
        and was.guesses.get(snail) is some(guess)
        and not claimed.is_true_of(guess.genes)
      @guesses.get(snail) == if is_erased { none } else { was.guesses.get(snail) }
    }
}

// The claim is a blot, which counts once in a week however often it's made.
pub spec fn OwnChart.has_taken_blot(
  self,
  was: OwnChart,
  records: Records,
  week: Week,
  about: Subject,
  claimed: Claim,
) -> Bool {
  require records.has(about)

  match about {
    :snail(snail) => {
      blot = SnailBlot { week, snail, clutch: records.snails[snail].clutch, claimed }
      identical(self, OwnChart { ..was, blots: @blots })
        and @blots == with_new(was.blots, blot, not was.blots.has(blot))
    }
    :clutch(clutch) => {
      blot = ClutchBlot { week, clutch, claimed }
      identical(self, OwnChart { ..was, clutch_blots: @clutch_blots })
        and @clutch_blots == with_new(was.clutch_blots, blot, not was.clutch_blots.has(blot))
    }
  }
}

spec fn with_new<T: Copy>(items: [T], item: T, is_new: Bool) -> [T] {
  if is_new { items + [item] } else { items }
}

// A new snail has just what's inked for its clutch.
pub spec fn OwnChart.has_taken_snail(
  self,
  was: OwnChart,
  snail: SnailId,
  clutch: ClutchId,
) -> Bool {
  identical(self, OwnChart { ..was, ink: @ink, guesses: @guesses })
    and (every other: SnailId { @guesses.get(other) == was.guesses.get(other) })
    and every it: SnailInk {
      @ink.has(it)
        == if it.snail == snail {
          was.has_inked(:clutch(clutch), it.claimed)
        } else {
          was.ink.has(it)
        }
    }
}

// A snail has this guess, or none.
pub spec fn OwnChart.has_taken_guess(self, was: OwnChart, snail: SnailId, guess: Pair?) -> Bool {
  identical(self, OwnChart { ..was, guesses: @guesses }) and every other: SnailId {
    @guesses.get(other) == if other == snail { guess } else { was.guesses.get(other) }
  }
}

// The blots are those of a later chart.
pub spec fn OwnChart.has_taken_blots_of(self, was: OwnChart, later: OwnChart) -> Bool {
  identical(self, OwnChart { ..was, blots: later.blots, clutch_blots: later.clutch_blots })
}

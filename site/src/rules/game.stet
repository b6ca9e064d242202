// A game in progress, and the moves that a keeper can make.
import json { Json }
import ./care
import ./clutch_claims { WhatIf, is_proved_of_young, is_true_of_clutch, what_if_for_clutch }
import ./family { Family, proofs_last }
import ./genes { Claim, Gene, Genes, Pair }
import ./luck { Seed }
import ./marks { describes, marks, what_if }
import ./own_chart { Blot, Charting, ClutchBlot, Ink, OwnChart }
import ./records { Clutch, ClutchId, Records, SnailId, Subject }
import ./stories { Story, lefty }
import ./tank { Brood, Label, Leaves, Pet, Spot, Tape, Week, free_jar, free_spot }

pub type Move =
  | pair(SnailId, SnailId)
  | separate(ClutchId)
  | relabel(ClutchId, Label)
  | feed(ClutchId)
  | lift(ClutchId)
  | put_outside(ClutchId)
  | release(SnailId)
  | collect
  | next_week

pub type Refusal =
  | not_there
  | same_snail
  | different_coils
  | has_paired(SnailId)
  | eggs_in_soil
  | no_free_jar
  | not_hungry
  | no_leaves
  | not_grown
  | tank_is_full
  | lefty_stays
  | has_collected

// `pets` goes with the family's snails, and `broods` with its clutches.
pub type Game {
  pub readonly story: Story,
  pub readonly seed: Seed,
  pub readonly family: Family,
  pub readonly pets: List<Pet>,
  pub readonly broods: List<Brood>,
  pub readonly week: Week = 1,
  pub readonly leaves: Leaves = tank.leaves_a_week,
  pub readonly has_collected: Bool = false,
  pub readonly charting: Charting = :by_page,
}
  claim @pets.size == @family.records.snails.size
  claim @broods.size == @family.records.clutches.size
  // Lefty never leaves the tank, and coils left.
  claim lefty < @pets.size and @pets[lefty].spot is not none
  claim @family.records.snails[lefty].coil == :left
  // No two snails share a spot.
  // allow(slow-guard): The inner loop runs for only the eight snails in the tank.
  claim every i, a in @pets {
    if a.spot is not none {
      every j, b in @pets { i == j or a.spot != b.spot }
    }
  }
  // No two clutches are ever mixed in a jar.
  // allow(slow-guard): The inner loop runs for only the four clutches in jars.
  claim every i, a in @broods {
    if a.place is :jar(_) {
      every j, b in @broods { i == j or a.place != b.place }
    }
  }
  // Each clutch's care agrees with the records and the calendar.
  claim @week >= 1
  claim every id, brood in @broods {
    brood.is_possible(@family.records.clutches[id].coil is not none, @week)
  }
  // The player's chart has no ink that the observed clutches don't prove.
  claim if @charting is :by_player(own) { own.rests_on(@family.records, @broods) }
  // No move rewrites the past, or changes the luck that's still to come.
  claim every pub method {
    @family.carries_on(old @family) and @seed == old @seed and @story == old @story
  }
  // Only a clutch that's seen may mark the chart, so those in the jars hatch, and no others do.
  // They wait for the week to end, so taking a move back can't be used to peek.
  claim every pub method {
    every id, clutch in @family.records.clutches {
      had_hatched = (old @family).records.clutches.get(id)?.coil is not none
      was_in_jar = (old @broods).get(id)?.place is some(:jar(_))
      (clutch.coil is not none) == (had_hatched or (was_in_jar and @week != old @week))
    }
  }

pub Game is Json

pub fn Game.new(story: Story, seed: Seed) -> Game {
  claim result.story == story and result.seed == seed and result.week == 1
  claim result.charting == :by_page

  // The first week is as fresh as any other, and the soil and the jars are empty.
  claim result.leaves == 3 and not result.has_collected
  claim every pet in result.pets { pet.paired_in < result.week }
  claim every brood in result.broods { brood.place == :garden }

  // Lefty starts with no mate, and with a neighbor that has an L to breed one from.
  claim stories.is_lefty_alone(result.records())
  claim any id, genes in result.family.true_genes() {
    id != lefty and result.is_in_tank(id) and genes.has(:left)
  }

  start = stories.opening(story, seed)
  residents = [lefty] + start.neighbors
  records = start.family.records
  Game {
    story,
    seed,
    family: start.family,
    pets: List.filled_by(records.snails.size, id => Pet { spot: spot_of(id, residents) }),
    broods: List.filled(records.clutches.size, Brood { place: :garden }),
  }
}

fn spot_of(id: SnailId, residents: [SnailId]) -> Spot? { Spot.of(try residents.find(id)) }

pub fn Game.records(self) -> read Records { @family.records }

pub fn Game.is_in_tank(self, id: SnailId) -> Bool { id < @pets.size and @pets[id].spot is not none }

pub fn Game.is_in_jar(self, id: ClutchId) -> Bool {
  id < @broods.size and @broods[id].place is :jar(_)
}

pub fn Game.has_hatched(self, id: ClutchId) -> Bool { @records().clutches[id].coil is not none }

// Why a move can't be made now, or none if it can.
pub fn Game.refusal(self, move: Move) -> Refusal? {
  claim (result is none) == care.allows(self, move)

  match move {
    :pair(one, other) => @refuse_pairing(one, other)
    :separate(id) if @broods.get(id)?.place != :soil => :not_there
    :separate(_) if free_jar(@broods) is none => :no_free_jar
    :relabel(id, _) | :feed(id) | :lift(id) if not @is_in_jar(id) => :not_there
    :feed(id) if not @has_hatched(id) or @broods[id].meals == tank.meals_to_grow => :not_hungry
    :feed(_) if @leaves == 0 => :no_leaves
    :lift(id) if not @has_hatched(id) or not @broods[id].is_grown => :not_grown
    :lift(id) if @broods[id].headcount == 0 => :not_there
    :lift(_) | :collect if free_spot(@pets) is none => :tank_is_full
    :collect if @has_collected => :has_collected
    :put_outside(id) if id >= @broods.size or @broods[id].place == :garden => :not_there
    :release(id) if not @is_in_tank(id) => :not_there
    :release(id) if id == lefty => :lefty_stays
    else => none
  }
}

fn Game.refuse_pairing(self, one: SnailId, other: SnailId) -> Refusal? {
  if not @is_in_tank(one) or not @is_in_tank(other) { return :not_there }
  if one == other { return :same_snail }
  if @records().snails[one].coil != @records().snails[other].coil { return :different_coils }
  if @pets[one].paired_in == @week { return :has_paired(one) }
  if @pets[other].paired_in == @week { return :has_paired(other) }
  if @broods.any(brood => brood.place == :soil) { return :eggs_in_soil }
  none
}

pub fn Game.play(edit self, move: Move) fails Refusal {
  claim never panics except [week_after]
  claim succeeds == care.allows(old self, move)
  claim fails == ((old self).refusal(move) is not none)
  claim if fails { identical(self, old self) }

  // The chart stays as it was, except that a lifted snail comes with its clutch's ink.
  claim if succeeds and move is :lift(id) and old @charting is :by_player(was) {
    @charting is :by_player(own) and own.has_taken_snail(was, old @pets.size, id)
  } else {
    identical(@charting, old @charting)
  }

  claim if succeeds { care.keeps_calendar(old self, self, move) }
  claim if succeeds { care.keeps_pets(old self, self, move) }
  claim if succeeds { care.keeps_broods(old self, self, move) }

  claim if succeeds and move is :pair(one, other) {
    @records().clutches
      == (old self).records().clutches
        + [Clutch { mother: one, father: other }, Clutch { mother: other, father: one }]
  }

  // A new snail comes from the jar that it was lifted out of, or else from the garden. Its genes
  // are a draw of its own, which is the same if the move is taken back and made again.
  spec newcomer = old @pets.size
  claim if succeeds {
    match move {
      :lift(id) => {
        (hers, his) = luck.tosses(@seed, newcomer)
        (old self).is_in_jar(id) and @family.has_raised(old @family, id, hers, his)
      }
      :collect => @family.has_adopted(old @family, luck.garden_genes(@seed, newcomer))
      else => @records().snails == (old self).records().snails
    }
  }

  if @refusal(move) is some(refusal) { fail refusal }
  match move {
    :pair(one, other) => @pair(one, other)
    :separate(id) => @broods[id].place = :jar(free_jar(@broods) else panic("a jar is free"))
    :relabel(id, label) => @broods[id].label = label
    :feed(id) => {
      @leaves -= 1
      @broods[id].meals += 1
    }
    :lift(id) => @lift(id)
    :put_outside(id) => @broods[id].place = :garden
    :release(id) => @pets[id].spot = none
    :collect => @collect()
    :next_week => @end_week()
  }
}

fn Game.pair(edit self, one: SnailId, other: SnailId) {
  (first, second) = @family.mate(one, other)
  proof proofs_last(old @family, @family)
  @broods.push(new_brood(first, @week))
  @broods.push(new_brood(second, @week))
  @pets[one].paired_in = @week
  @pets[other].paired_in = @week
}

fn new_brood(id: ClutchId, week: Week) -> Brood {
  Brood { place: :soil, laid_in: week, label: Label { tape: Tape.all[id % Tape.all.size] } }
}

fn Game.lift(edit self, id: ClutchId) {
  proved require @is_in_jar(id)

  (hers, his) = luck.tosses(@seed, @pets.size)
  snail = @family.raise(id, hers, his)
  proof proofs_last(old @family, @family)
  @pets.push(Pet { spot: free_spot(@pets) })
  @broods[id].headcount -= 1
  if @broods[id].headcount == 0 { @broods[id].place = :garden }
  if edit @charting is :by_player(own) { own.ink_lifted(snail, id) }
  proof is_proved_of_young(@family.records, snail)
  prove if @charting is :by_player(own) {
    every it in own.ink {
      it.snail < @pets.size and marks(@family.records)[it.snail].proves(it.claimed)
    }
  }

  prove if @charting is :by_player(own) {
    every other, _ in own.guesses { other < @pets.size }
  }

  prove if @charting is :by_player(own) {
    every it in own.clutch_ink { own.covers_clutch(@family.records, @broods, it) }
  }
}

fn Game.collect(edit self) {
  _ = @family.adopt(luck.garden_genes(@seed, @pets.size))
  proof proofs_last(old @family, @family)
  @pets.push(Pet { spot: free_spot(@pets) })
  @has_collected = true
  prove if @charting is :by_player(own) {
    every it in own.clutch_ink { own.covers_clutch(@family.records, @broods, it) }
  }
}

// Only the jars are warm enough for anything to happen. Eggs in the soil just wait.
fn Game.end_week(edit self) {
  @week = week_after(@week)
  @leaves = tank.leaves_a_week
  @has_collected = false
  for id in 0..@broods.size { @advance(id) }
}

fn week_after(week: Week) -> Week { week + 1 }

fn Game.advance(edit self, id: ClutchId) {
  proved require id < @broods.size and @broods[id].laid_in < @week

  if not @is_in_jar(id) { return }
  if @has_hatched(id) {
    @broods[id].is_grown = @broods[id].meals == tank.meals_to_grow
  } else {
    @family.hatch(id)
    proof proofs_last(old @family, @family)
    @broods[id].hatched_in = @week
  }
}

// This is none while the page keeps the chart.
pub fn Game.own_chart(self) -> read OwnChart? {
  if @charting is :by_player(own) { own } else { none }
}

// Each snail's two genes as the chart writes them, whoever keeps it.
pub fn Game.written_genes(self) -> List<[Gene?; 2]> {
  // No chart ever misleads the player about the snails that are really there.
  claim result.size == @pets.size
  claim every id, written in result { describes(written, @family.true_genes()[id]) }

  // The player's shows just the player's ink.
  claim if @charting is :by_player(own) {
    every id, written in result { written == own.genes(id) }
  }

  own = @own_chart() else return marks(@records()).map(mark => mark.genes())
  List.filled_by(@pets.size, id => own.genes(id))
}

// Whether nothing has been done. Choosing who keeps the chart doesn't count.
pub fn Game.is_untouched(self) -> Bool {
  if @week > 1 { return false }
  fresh = Game(@story, @seed)
  self == fresh or self == Game { ..fresh, charting: :by_player(OwnChart()) }
}

// This does nothing if it's too late.
pub fn Game.take_chart(edit self) {
  claim identical(self, Game { ..old self, charting: @charting })
  claim @charting == old @charting or (@charting is :by_player(own) and own.ink.is_empty())

  if @is_untouched() { @charting = :by_player(OwnChart()) }
}

pub fn Game.give_up_chart(edit self) {
  claim identical(self, Game { ..old self, charting: @charting })

  @charting = if @is_untouched() { :by_page } else { :given_up }
}

// Returns true if the claim is inked, and false if it's a blot.
pub fn Game.claim_gene(edit self, id: SnailId, claimed: Claim) -> Bool {
  require @charting is :by_player(_) and id < @pets.size
  claim identical(self, Game { ..old self, charting: @charting })

  // A claim is inked exactly when it's true of all the genes that could have left these records.
  claim result == every genes: List<Genes> {
    if @records().allow(genes) { claimed.is_true_of(genes[id]) }
  }

  claim result == (@what_if(:snail(id), claimed) is none)

  // Nothing else is inked or rubbed out, and a claim that's refused leaves this week's blot.
  spec blot = Blot {
    week: old @week,
    snail: id,
    clutch: (old self).records().snails[id].clutch,
    claimed,
  }

  claim old @charting is :by_player(was)
    and @charting is :by_player(own)
    and own.has_inked(id, claimed) == result
    and (own.ink == was.ink or own.ink == was.ink + [Ink { snail: id, claimed }])
    and own.blots == if result or was.blots.has(blot) { was.blots } else { was.blots + [blot] }
    and own.clutch_ink == was.clutch_ink
    and own.clutch_blots == was.clutch_blots

  // If it isn't proved, its what-if is the example.
  prove if what_if(@records(), id, claimed) is some(genes) {
    @records().allow(genes) and not claimed.is_true_of(genes[id])
  }

  if edit @charting is :by_player(own) { return own.judge(@family.records, @week, id, claimed) }
  panic("the player keeps the chart")
}

// The same, for every snail that has been lifted from a clutch, or still can be.
pub fn Game.claim_for_clutch(edit self, id: ClutchId, claimed: Claim) -> Bool {
  require @charting is :by_player(_) and id < @broods.size
  claim identical(self, Game { ..old self, charting: @charting })

  // It's inked exactly when all the genes that could have left these records make it true of each.
  spec can_lift_more = old @broods[id].place != :garden
  claim result == every genes: List<Genes> {
    if @records().allow(genes) {
      is_true_of_clutch(@records(), genes, id, can_lift_more, claimed)
    }
  }

  claim result == (@what_if(:clutch(id), claimed) is none)
  claim old @charting is :by_player(was)
    and @charting is :by_player(own)
    and own.has_inked_clutch(id, claimed) == result
    and if result {
      own.has_taken_claim(was, @records(), id, claimed)
    } else {
      own.has_taken_blot(was, ClutchBlot { week: @week, clutch: id, claimed })
    }

  has_more = @broods[id].has_more()

  // What's already in ink can't be refused.
  prove if @charting is :by_player(own) and own.has_inked_clutch(id, claimed) {
    what_if_for_clutch(@records(), id, has_more, claimed) is none
  }

  if edit @charting is :by_player(own) {
    return own.judge_clutch(@family.records, @week, id, has_more, claimed)
  }

  panic("the player keeps the chart")
}

// Why a claim would be a blot, or none if it would be inked.
pub fn Game.what_if(self, about: Subject, claimed: Claim) -> WhatIf? {
  require match about {
    :snail(id) => id < @pets.size
    :clutch(id) => id < @broods.size
  }

  claim if result is some(found) {
    match about {
      :snail(id) => found.exception == :snail(id)
        and @records().allow(found.genes)
        and not claimed.is_true_of(found.genes[id])
      :clutch(id) => found.refutes(@records(), id, @broods[id].place != :garden, claimed)
    }
  }

  match about {
    :snail(id) => WhatIf { genes: try what_if(@records(), id, claimed), exception: :snail(id) }
    :clutch(id) => what_if_for_clutch(@records(), id, @broods[id].has_more(), claimed)
  }
}

// A guess of none erases the one that's there.
pub fn Game.pencil(edit self, id: SnailId, guess: Pair?) {
  require id < @pets.size
    and @charting is :by_player(own)
    and if guess is some(pair) { own.can_guess(id, pair) }
  claim identical(self, Game { ..old self, charting: @charting })
  claim old @charting is :by_player(was)
    and @charting is :by_player(own)
    and own.ink == was.ink
    and own.blots == was.blots
    and own.clutch_ink == was.clutch_ink
    and own.clutch_blots == was.clutch_blots

  if edit @charting is :by_player(own) { own.pencil(id, guess) }
}

// Undo goes back to an earlier game, and the blots come along.
pub fn Game.keep_blots_of(edit self, later: Game) {
  claim identical(self, Game { ..old self, charting: @charting })
  claim if old @charting is :by_player(was) and later.charting is :by_player(blotted) {
    @charting is :by_player(own)
      and own.ink == was.ink
      and own.guesses == was.guesses
      and own.clutch_ink == was.clutch_ink
      and own.blots == blotted.blots
      and own.clutch_blots == blotted.clutch_blots
  }

  if edit @charting is :by_player(own) and later.charting is :by_player(blotted) {
    own.keep_blots_of(blotted)
  }
}

// A clutch's ink never misleads the player, about its real snails or any that could still come out
// of its jar, and none of its snails is ever without it.
pub proof fn clutch_ink_is_true(game: Game, id: ClutchId, claimed: Claim) {
  require id < game.broods.size
  claim if game.charting is :by_player(own) and own.has_inked_clutch(id, claimed) {
    is_true_of_clutch(game.records(), game.family.true_genes(), id, game.is_in_jar(id), claimed)
      and every i, snail in game.records().snails {
        if snail.clutch == id { own.has_inked(i, claimed) }
      }
  }
}

// A move leaves the same snails, hatchings and tank, whoever keeps the chart and whatever is on it.
pub proof fn charting_changes_no_move(game: Game, move: Move) {
  claim if outcome(game, move) returns kept
      and outcome(Game { ..game, charting: :by_page }, move) returns plain {
    kept == plain
  }
}

// All that a move leaves but the chart, or none if it's refused. Only the claim above needs this.
fn outcome(take game: Game, move: Move) -> Game? {
  game.play(move) catch _ { return none }
  Game { ..game, charting: :by_page }
}

// The first clutch that Lefty laid, which means that the game has been won.
pub fn Game.winning_clutch(self) -> ClutchId? {
  claim (result is none)
    == every clutch in @records().clutches { clutch.mother != lefty and clutch.father != lefty }
  claim if result is some(id) {
    clutch = @records().clutches[id]
    clutch.mother == lefty and @records().snails[clutch.father].coil == :left
  }

  @records().clutches.find_where(clutch => clutch.mother == lefty)
}

// The snails in the tank, oldest first.
pub fn Game.residents(self) -> List<SnailId> {
  List<SnailId>.filled_by(@pets.size, id => id).filter(id => @is_in_tank(id))
}

pub fn Game.clutches_in(self, place: tank.Place) -> List<ClutchId> {
  List<ClutchId>.filled_by(@broods.size, id => id).filter(id => @broods[id].place == place)
}

// The clutches in the soil and in the jars, oldest first.
pub fn Game.kept_clutches(self) -> List<ClutchId> {
  List<ClutchId>.filled_by(@broods.size, id => id).filter(id => @broods[id].place != :garden)
}

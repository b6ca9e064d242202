// The moves that a keeper can make in the tank and the jars, and the end of a week.
part of game

pub type Move =
  | pair(SnailId, SnailId)
  | separate(ClutchId)
  | relabel(ClutchId, Label)
  | feed(ClutchId)
  | lift(ClutchId)
  | put_outside(ClutchId)
  | release(SnailId)
  | collect
  | next_week

pub type Refusal =
  | not_there
  | same_snail
  | different_coils
  | has_paired(SnailId)
  | eggs_in_soil
  | no_free_jar
  | not_hungry
  | no_leaves
  | not_grown
  | tank_is_full
  | lefty_stays
  | has_collected

// Why a move can't be made now, or none if it can.
pub fn Game.refusal(self, move: Move) -> Refusal? {
  claim (result is none) == care.allows(self, move)

  match move {
    :pair(one, other) => @refuse_pairing(one, other)
    :separate(id) if @broods.get(id)?.place != :soil => :not_there
    :separate(_) if free_jar(@broods) is none => :no_free_jar
    :relabel(id, _) | :feed(id) | :lift(id) if not @is_in_jar(id) => :not_there
    :feed(id) if not @has_hatched(id) or @broods[id].meals == tank.meals_to_grow => :not_hungry
    :feed(_) if @leaves == 0 => :no_leaves
    :lift(id) if not @has_hatched(id) or not @broods[id].is_grown => :not_grown
    :lift(id) if @broods[id].headcount == 0 => :not_there
    :lift(_) | :collect if free_spot(@pets) is none => :tank_is_full
    :collect if @has_collected => :has_collected
    :put_outside(id) if id >= @broods.size or not @broods[id].is_kept() => :not_there
    :release(id) if not @is_in_tank(id) => :not_there
    :release(id) if id == lefty => :lefty_stays
    else => none
  }
}

fn Game.refuse_pairing(self, one: SnailId, other: SnailId) -> Refusal? {
  if not @is_in_tank(one) or not @is_in_tank(other) { return :not_there }
  if one == other { return :same_snail }
  if @records().snails[one].coil != @records().snails[other].coil { return :different_coils }
  if @pets[one].paired_in == @week { return :has_paired(one) }
  if @pets[other].paired_in == @week { return :has_paired(other) }
  if @broods.any(brood => brood.place == :soil) { return :eggs_in_soil }
  none
}

pub fn Game.play(edit self, move: Move) fails Refusal {
  claim never panics except [week_after]
  claim succeeds == care.allows(old self, move)
  claim fails == ((old self).refusal(move) is not none)
  claim if fails { identical(self, old self) }

  // The chart stays as it was, except that a lifted snail comes with its clutch's ink.
  claim if succeeds and move is :lift(id) and old @charting is :by_player(was) {
    @charting is :by_player(own) and own.has_taken_snail(was, old @pets.size, id)
  } else {
    identical(@charting, old @charting)
  }

  claim if succeeds { care.keeps_calendar(old self, self, move) }
  claim if succeeds { care.keeps_pets(old self, self, move) }
  claim if succeeds { care.keeps_broods(old self, self, move) }

  claim if succeeds and move is :pair(one, other) {
    @records().clutches
      == (old self).records().clutches
        + [Clutch { mother: one, father: other }, Clutch { mother: other, father: one }]
  }

  // A new snail comes from the jar that it was lifted out of, or else from the garden. Its genes
  // are a draw of its own, which is the same if the move is taken back and made again.
  spec newcomer = old @pets.size
  claim if succeeds {
    match move {
      :lift(id) => {
        (hers, his) = luck.tosses(@seed, newcomer)
        (old self).is_in_jar(id) and @family.has_raised(old @family, id, hers, his)
      }
      :collect => @family.has_adopted(old @family, luck.garden_genes(@seed, newcomer))
      else => @records().snails == (old self).records().snails
    }
  }

  if @refusal(move) is some(refusal) { fail refusal }
  match move {
    :pair(one, other) => @pair(one, other)
    :separate(id) => @broods[id].place = :jar(free_jar(@broods) else panic("a jar is free"))
    :relabel(id, label) => @broods[id].label = label
    :feed(id) => {
      @leaves -= 1
      @broods[id].meals += 1
    }
    :lift(id) => @lift(id)
    :put_outside(id) => @broods[id].place = :garden
    :release(id) => @pets[id].spot = none
    :collect => @collect()
    :next_week => @end_week()
  }
}

fn Game.pair(edit self, one: SnailId, other: SnailId) {
  (first, second) = @family.mate(one, other)
  proof proofs_last(old @family, @family)
  @broods.push(new_brood(first, @week))
  @broods.push(new_brood(second, @week))
  @pets[one].paired_in = @week
  @pets[other].paired_in = @week
}

fn new_brood(id: ClutchId, week: Week) -> Brood {
  Brood { place: :soil, laid_in: week, label: Label { tape: Tape.all[id % Tape.all.size] } }
}

fn Game.lift(edit self, id: ClutchId) {
  proved require @is_in_jar(id)

  (hers, his) = luck.tosses(@seed, @pets.size)
  snail = @family.raise(id, hers, his)
  proof proofs_last(old @family, @family)
  @pets.push(Pet { spot: free_spot(@pets) })
  @broods[id].headcount -= 1
  if @broods[id].headcount == 0 { @broods[id].place = :garden }
  if edit @charting is :by_player(own) { own.ink_lifted(snail, id) }
  proof is_proved_of_young(@family.records, snail)
  prove if @charting is :by_player(own) {
    every it in own.ink {
      it.snail < @pets.size and marks(@family.records)[it.snail].proves(it.claimed)
    }
  }

  prove if @charting is :by_player(own) {
    every other, _ in own.guesses { other < @pets.size }
  }

  prove if @charting is :by_player(own) {
    every it in own.clutch_ink { own.covers_clutch(@family.records, @broods, it) }
  }
}

fn Game.collect(edit self) {
  _ = @family.adopt(luck.garden_genes(@seed, @pets.size))
  proof proofs_last(old @family, @family)
  @pets.push(Pet { spot: free_spot(@pets) })
  @has_collected = true
  prove if @charting is :by_player(own) {
    every it in own.clutch_ink { own.covers_clutch(@family.records, @broods, it) }
  }
}

// Only the jars are warm enough for anything to happen. Eggs in the soil just wait.
fn Game.end_week(edit self) {
  @week = week_after(@week)
  @leaves = tank.leaves_a_week
  @has_collected = false
  for id in 0..@broods.size { @advance(id) }
}

fn week_after(week: Week) -> Week { week + 1 }

fn Game.advance(edit self, id: ClutchId) {
  proved require id < @broods.size and @broods[id].laid_in < @week

  if not @is_in_jar(id) { return }
  if @has_hatched(id) {
    @broods[id].is_grown = @broods[id].meals == tank.meals_to_grow
  } else {
    @family.hatch(id)
    proof proofs_last(old @family, @family)
    @broods[id].hatched_in = @week
  }
}

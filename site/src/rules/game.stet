// A game in progress, and the rules that it always keeps. Its two parts have the ways to change it.
import json { Json }
import ./care
import ./gene_claims { WhatIf, find_what_if, holds, is_proved, is_proved_of_young }
import ./family { Family, proofs_last }
import ./genes { Claim, Gene, Genes, Pair }
import ./luck { Seed }
import ./marks { describes, marks }
import ./own_chart { Charting, OwnChart }
import ./records { Clutch, ClutchId, Records, SnailId, Subject }
import ./stories { Story, lefty }
import ./tank { Brood, Label, Leaves, Pet, Spot, Tape, Week, free_jar, free_spot }

part moves, charting

// `pets` goes with the family's snails, and `broods` with its clutches.
pub type Game {
  pub readonly story: Story,
  pub readonly seed: Seed,
  pub readonly family: Family,
  pub readonly pets: List<Pet>,
  pub readonly broods: List<Brood>,
  pub readonly week: Week = 1,
  pub readonly leaves: Leaves = tank.leaves_a_week,
  pub readonly has_collected: Bool = false,
  pub readonly charting: Charting = :by_page,
}
  claim @pets.size == @family.records.snails.size
  claim @broods.size == @family.records.clutches.size
  // Lefty never leaves the tank, and coils left.
  claim lefty < @pets.size and @pets[lefty].spot is not none
  claim @family.records.snails[lefty].coil == :left
  // No two snails share a spot.
  // allow(slow-guard): The inner loop runs for only the eight snails in the tank.
  claim every i, a in @pets {
    if a.spot is not none {
      every j, b in @pets { i == j or a.spot != b.spot }
    }
  }
  // No two clutches are ever mixed in a jar.
  // allow(slow-guard): The inner loop runs for only the four clutches in jars.
  claim every i, a in @broods {
    if a.place is :jar(_) {
      every j, b in @broods { i == j or a.place != b.place }
    }
  }
  // Each clutch's care agrees with the records and the calendar.
  claim @week >= 1
  claim every id, brood in @broods {
    brood.is_possible(@family.records.clutches[id].coil is not none, @week)
  }
  // The player's chart has no ink that the observed clutches don't prove.
  claim if @charting is :by_player(own) { own.rests_on(@family.records, @broods) }
  // No move rewrites the past, or changes the luck that's still to come.
  claim every pub method {
    @family.carries_on(old @family) and @seed == old @seed and @story == old @story
  }
  // Whatever isn't a move changes nothing but the chart.
  claim every pub method except [play] { identical(self, Game { ..old self, charting: @charting }) }
  // Only a clutch that's seen may mark the chart, so those in the jars hatch, and no others do.
  // They wait for the week to end, so taking a move back can't be used to peek.
  claim every pub method {
    every id, clutch in @family.records.clutches {
      had_hatched = (old @family).records.clutches.get(id)?.coil is not none
      was_in_jar = (old @broods).get(id)?.place is some(:jar(_))
      (clutch.coil is not none) == (had_hatched or (was_in_jar and @week != old @week))
    }
  }

pub Game is Json

pub fn Game.new(story: Story, seed: Seed) -> Game {
  claim result.story == story and result.seed == seed and result.week == 1
  claim result.charting == :by_page

  // The first week is as fresh as any other, and the soil and the jars are empty.
  claim result.leaves == 3 and not result.has_collected
  claim every pet in result.pets { pet.paired_in < result.week }
  claim every brood in result.broods { brood.place == :garden }

  // Lefty starts with no mate, and with a neighbor that has an L to breed one from.
  claim stories.is_lefty_alone(result.records())
  claim any id, genes in result.family.true_genes() {
    id != lefty and result.is_in_tank(id) and genes.has(:left)
  }

  start = stories.opening(story, seed)
  residents = [lefty] + start.neighbors
  records = start.family.records
  Game {
    story,
    seed,
    family: start.family,
    pets: List.filled_by(records.snails.size, id => Pet { spot: spot_of(id, residents) }),
    broods: List.filled(records.clutches.size, Brood { place: :garden }),
  }
}

fn spot_of(id: SnailId, residents: [SnailId]) -> Spot? { Spot.of(try residents.find(id)) }

pub fn Game.records(self) -> read Records { @family.records }

pub fn Game.is_in_tank(self, id: SnailId) -> Bool { id < @pets.size and @pets[id].spot is not none }

pub fn Game.is_in_jar(self, id: ClutchId) -> Bool {
  id < @broods.size and @broods[id].place is :jar(_)
}

pub fn Game.has_hatched(self, id: ClutchId) -> Bool { @records().clutches[id].coil is not none }

// Whether nothing has been done. Choosing who keeps the chart doesn't count.
pub fn Game.is_untouched(self) -> Bool {
  if @week > 1 { return false }
  fresh = Game(@story, @seed)
  self == fresh or self == Game { ..fresh, charting: :by_player(OwnChart()) }
}

// The first clutch that Lefty laid, which means that the game has been won.
pub fn Game.winning_clutch(self) -> ClutchId? {
  claim (result is none)
    == every clutch in @records().clutches { clutch.mother != lefty and clutch.father != lefty }
  claim if result is some(id) {
    clutch = @records().clutches[id]
    clutch.mother == lefty and @records().snails[clutch.father].coil == :left
  }

  @records().clutches.find_where(clutch => clutch.mother == lefty)
}

// The snails in the tank, oldest first.
pub fn Game.residents(self) -> List<SnailId> {
  List<SnailId>.filled_by(@pets.size, id => id).filter(id => @is_in_tank(id))
}

// The snails that share the tank with Lefty, oldest first.
pub fn Game.neighbors(self) -> List<SnailId> { @residents().filter(id => id != lefty) }

// The neighbors that coil as Lefty does.
pub fn Game.mates(self) -> List<SnailId> {
  @neighbors().filter(id => @records().snails[id].coil == :left)
}

pub fn Game.clutches_in(self, place: tank.Place) -> List<ClutchId> {
  List<ClutchId>.filled_by(@broods.size, id => id).filter(id => @broods[id].place == place)
}

// The clutches in the soil and in the jars, oldest first.
pub fn Game.kept_clutches(self) -> List<ClutchId> {
  List<ClutchId>.filled_by(@broods.size, id => id).filter(id => @broods[id].is_kept())
}

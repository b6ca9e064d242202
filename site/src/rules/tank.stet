// Where the snails and the clutches are kept, and how much room there is.

pub const spot_count = 8
pub const jar_count = 4
pub const leaves_a_week = 3
pub const meals_to_grow = 2
pub const clutch_size = 6
pub const longest_label = 16

pub type Spot = Int where 0 <= it < spot_count
pub type Jar = Int where 0 <= it < jar_count
pub type Leaves = Int where 0 <= it <= leaves_a_week
pub type Meals = Int where 0 <= it <= meals_to_grow
pub type Headcount = Int where 0 <= it <= clutch_size

// The first week is 1, so 0 stands for the time before the game.
pub type Week = u32

// A snail has no spot once it has gone to the garden.
pub data Pet { spot: Spot?, paired_in: Week = 0 }

pub type Tape = cream | mint | sky | lilac | lemon

pub fn Tape.next(self) -> Tape { Tape.all[(Int(self) + 1) % Tape.all.size] }

pub type LabelText = Text where it.char_count() <= longest_label
pub data Label { text: LabelText = "", tape: Tape = :cream }

pub type Place = soil | jar(Jar) | garden

// How a clutch is being looked after.
pub data Brood {
  place: Place,
  label: Label = Label {},
  laid_in: Week = 0,
  hatched_in: Week = 0,
  meals: Meals = 0,
  is_grown: Bool = false,
  headcount: Headcount = clutch_size,
}

// Whether a clutch could have been looked after like this, by this week.
pub fn Brood.is_possible(self, has_hatched: Bool, week: Week) -> Bool {
  is_from_story = @laid_in == 0 and not @is_kept()
  fits_stage = if has_hatched {
    @place != :soil and (is_from_story or @laid_in < @hatched_in <= week)
  } else {
    @hatched_in == 0 and @meals == 0 and @headcount == clutch_size
  }

  fits_stage
    and @laid_in <= week
    and (@meals == meals_to_grow or not @is_grown)
    and (@headcount > 0 or not @is_kept())
}

// Whether it's in the soil or a jar, so that more snails may yet be lifted from it. No clutch comes
// back from the garden.
pub fn Brood.is_kept(self) -> Bool { @place != :garden }

pub fn free_spot(pets: [Pet]) -> Spot? {
  claim if result is not none {
    every pet in pets { pet.spot != result }
  }

  claim (result is none) == every spot in 0..spot_count {
    any pet in pets { pet.spot == spot }
  }

  for spot in 0..spot_count {
    if pets.all(pet => pet.spot != spot) { return spot }
  }

  none
}

pub fn free_jar(broods: [Brood]) -> Jar? {
  claim if result is some(jar) {
    every brood in broods { brood.place != :jar(jar) }
  }

  claim (result is none) == every jar in 0..jar_count {
    any brood in broods { brood.place == :jar(jar) }
  }

  for jar in 0..jar_count {
    if broods.all(brood => brood.place != :jar(jar)) { return jar }
  }

  none
}

// Names and colors, which tell the snails apart and have nothing to do with coiling.
import random
import ./luck { Seed }
import ./records { Records, SnailId }

const first_names: List<Text> = ["Mabel", "Otto", "Lefty"]

// They're in alphabetical order, so a name hints at a snail's age.
const plant_names: List<Text> = (
  "Aster Basil Clover Dill Elm Fern Gorse Hazel Ivy Juniper Kale Lupin "
    + "Myrtle Nettle Olive Poppy Quince Rue Sage Thyme Ulex Vetch Willow Yarrow Zinnia "
    + "Alder Briar Cress Daisy Endive Flax Ginger Holly Iris Jasmine Kelp Leek "
    + "Mallow Nutmeg Oak Pansy Quinoa Reed Sorrel Tansy Ugni Violet Woad Yew"
).words().map(word => word.text())

pub fn name_of(id: SnailId) -> Text {
  if id < first_names.size { return first_names[id] }
  number = id - first_names.size
  (name, round) = (plant_names[number % plant_names.size], number / plant_names.size)
  if round == 0 { name } else { "{name} {round + 1}" }
}

pub data Look { hue: Int = 38, lightness: Int = 62, bands: Int = 2 }

// From rose, through amber, to yellow.
const garden_hues = [-14, 6, 22, 36, 48]

// Gives a look for each snail. The young take after their parents, so that a line can be told by
// eye.
pub fn looks(records: Records, seed: Seed) -> List<Look> {
  var found = List<Look>()
  for id in 0..records.snails.size {
    // The seed is shifted past those that genes are drawn from, so a color can't give one away.
    var rng = random.stream(i128(seed) + (1 << 32), id)
    found.push(match records.parents(id) {
      some(parents) => blend(edit rng, found[parents.mother], found[parents.father])
      none => Look {
        hue: garden_hues[rng.below(garden_hues.size)],
        lightness: rng.between(55, 74),
        bands: rng.below(4),
      }
    })
  }

  found
}

fn blend(edit rng: random.Rng, mother: Look, father: Look) -> Look {
  (colored_like, banded_like) = if rng.chance(0.5) { (mother, father) } else { (father, mother) }
  Look {
    hue: (colored_like.hue + rng.between(-10, 10)).clamp(-24, 54),
    lightness: (colored_like.lightness + rng.between(-8, 8)).clamp(50, 76),
    bands: (banded_like.bands + rng.between(-1, 1)).clamp(0, 3),
  }
}

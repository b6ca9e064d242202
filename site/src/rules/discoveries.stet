// Things worth noticing about coiling. Each is found from the clutches that the player has hatched.
import ./game { Game }
import ./genes { Coil }
import ./marks { Mark, marks }
import ./stories { Story }

pub table Discovery | title: Str                | goal: Str                                 | lesson: Str {
  carrier           | "A hidden carrier"        | "Prove that a snail has one R and one L." | "An L can ride along unseen for generations."
  late              | "A generation late"       | "Hatch a left-coiled clutch from a right-coiled mother." | "A shell tells of the mother, and not of the snail that wears it."
  two_coils         | "One pairing, two coils"  | "Hatch both clutches of a pairing, and get one of each." | "The parents are the same. All that matters is who laid the eggs."
  mate              | "A mate at last"          | "Pair Lefty."                             | "It only took the right mother."
  throwback         | "Back to the right"       | "Hatch a right-coiled clutch from a left-coiled mother." | "A left-coiled snail can carry an R from its father."
  true_line         | "A line that breeds true" | "Hatch both clutches of two left-coiled parents, and get left twice." | "There's no R on either side, so all their young will lay left too."
}

pub fn found_in(game: Game, chart: [Mark]) -> List<Discovery> {
  Discovery.all.filter(discovery => match discovery {
    :carrier if game.own_chart() is not none => game.written_genes().has([:right, :left])
    :carrier => count_carriers(chart) > carriers_at_start[Int(game.story)]
    :late => has_bred(game, it => it.mother == :right and it.young == :left)
    :two_coils => has_bred(game, it => it.young == :left and it.twin == :right)
    :mate => game.winning_clutch() is not none
    :throwback => has_bred(game, it => it.mother == :left and it.young == :right)
    :true_line =>
      has_bred(game, it => it.mother == :left and it.young == :left and it.twin == :left)
  })
}

// How a mother coils, and her clutch, and the other clutch of that pairing.
data Coils { mother: Coil, young: Coil?, twin: Coil? }

// Whether a clutch that was laid during the game is like this.
fn has_bred(game: Game, fits: fn(Coils) -> Bool) -> Bool {
  records = game.records()
  for id, clutch in records.clutches {
    mother = records.snails[clutch.mother].coil
    coils = Coils { mother, young: clutch.coil, twin: records.twin_of(id).coil }
    if game.broods[id].laid_in > 0 and fits(coils) { return true }
  }

  false
}

fn count_carriers(chart: [Mark]) -> Int {
  chart.count(mark => mark.left is not none and mark.right is not none)
}

// These aren't the player's doing. A tank's chart starts out the same whatever its seed.
const carriers_at_start: List<Int> =
  Story.all.map(story => count_carriers(marks(Game(story, 0).records())))

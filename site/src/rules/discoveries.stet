// Things worth noticing about coiling. Each is found from the clutches that the player has hatched.
import ./game { Game }
import ./marks { Mark }
import ./records { ClutchId }

pub table Discovery | title: Str                | goal: Str                                 | lesson: Str {
  carrier           | "A hidden carrier"        | "Prove that a snail has one R and one L." | "An L can ride along unseen for generations."
  late              | "A generation late"       | "Hatch a left-coiled clutch from a right-coiled mother." | "A shell tells of the mother, and not of the snail that wears it."
  two_coils         | "One pairing, two coils"  | "Hatch both clutches of a pairing, and get one of each." | "The parents are the same. All that matters is who laid the eggs."
  mate              | "A mate at last"          | "Pair Lefty."                             | "It only took the right mother."
  throwback         | "Back to the right"       | "Hatch a right-coiled clutch from a left-coiled mother." | "A left-coiled snail can carry an R from its father."
  true_line         | "A line that breeds true" | "Hatch both clutches of two left-coiled parents, and get left twice." | "There's no R on either side, so all their young will lay left too."
}

pub fn found_in(game: Game, chart: [Mark]) -> List<Discovery> {
  Discovery.all.filter(discovery => {
    any id in 0..game.broods.size {
      game.broods[id].laid_in > 0 and shows(game, chart, id, discovery)
    }
  })
}

fn shows(game: Game, chart: [Mark], id: ClutchId, discovery: Discovery) -> Bool {
  clutch = game.records().clutches[id]
  mother = game.records().snails[clutch.mother]
  twin = game.records().twin_of(id)
  match discovery {
    :carrier => chart[clutch.mother].left is not none and chart[clutch.mother].right is not none
    :late => mother.coil == :right and clutch.coil == :left
    :two_coils => clutch.coil == :left and twin.coil == :right
    :mate => game.winning_clutch() == id
    :throwback => mother.coil == :left and clutch.coil == :right
    :true_line => mother.coil == :left and clutch.coil == :left and twin.coil == :left
  }
}

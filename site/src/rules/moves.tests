import ../support/games { after }
import ./marks { marks }
import ./records { Parents }

const to_hatching: List<Move> = [:pair(3, 4), :separate(2), :next_week]
const to_grown: List<Move> = to_hatching + [:feed(2), :feed(2), :next_week]

test "Lefty can't pair with any neighbor" {
  game = after([])
  expect game.residents() == [2, 3, 4, 5]
  for other in 3..=5 {
    expect game.refusal(:pair(lefty, other)) == :different_coils
    expect game.refusal(:pair(other, lefty)) == :different_coils
  }

  expect game.refusal(:pair(lefty, lefty)) == :same_snail
  expect game.refusal(:release(lefty)) == :lefty_stays
  expect game.winning_clutch() is none
}

test "a snail pairs once a week, and only when the soil is clear" {
  paired: List<Move> = [:collect, :pair(3, 4)]
  expect after(paired).clutches_in(:soil) == [2, 3]
  expect after(paired).refusal(:pair(5, 6)) == :eggs_in_soil
  cleared = paired + [:separate(2), :put_outside(3)]
  expect after(cleared).refusal(:pair(5, 6)) is none
  expect after(cleared).refusal(:pair(5, 4)) == :has_paired(4)
  expect after(cleared + [:next_week]).refusal(:pair(5, 4)) is none
}

test "eggs hatch in a jar, and wait in the soil" {
  game = after(to_hatching)
  expect game.has_hatched(2) and game.broods[2].hatched_in == 2
  expect not game.has_hatched(3) and game.clutches_in(:soil) == [3]
}

test "eggs that are put outside never hatch, and so prove nothing" {
  outside: List<Move> = [:pair(3, 4), :separate(2), :put_outside(2), :put_outside(3)]
  game = after(outside + [:next_week, :next_week])
  expect not game.has_hatched(2) and not game.has_hatched(3)
  expect marks(game.records()) == marks(after([]).records())
}

test "hatchlings grow up the week after their second leaf" {
  expect after([:pair(3, 4), :separate(2)]).refusal(:feed(2)) == :not_hungry
  expect after(to_hatching + [:feed(2), :next_week]).refusal(:lift(2)) == :not_grown
  expect after(to_hatching + [:feed(2), :feed(2)]).refusal(:lift(2)) == :not_grown
  expect after(to_hatching + [:feed(2), :feed(2)]).refusal(:feed(2)) == :not_hungry
  expect after(to_grown).refusal(:lift(2)) is none
}

test "there are three leaves a week, and they don't keep" {
  fed: List<Move> = [
    :pair(3, 4), :separate(2), :separate(3), :next_week, :feed(2), :feed(2), :feed(3),
  ]
  expect after(fed).refusal(:feed(3)) == :no_leaves
  expect after(fed + [:next_week, :next_week]).leaves == 3
}

test "the tank holds eight, and a jar is free again when its sixth snail is out" {
  full = to_grown + List<Move>.filled(4, :lift(2))
  expect after(full).refusal(:lift(2)) == :tank_is_full
  expect after(full).refusal(:collect) == :tank_is_full
  game = after(full + [:release(3), :release(4), :lift(2), :lift(2)])
  expect game.residents() == [2, 5, 6, 7, 8, 9, 10, 11]
  expect game.clutches_in(:jar(0)) == []
}

test "a lifted snail has the parents of its own jar, and not those of the other clutch" {
  round: List<Move> = [:pair(3, 4), :separate(2), :separate(3), :next_week]
  hatched = round + [:pair(3, 4), :separate(4), :separate(5), :next_week]
  (clutch, mother, father) = each((2, 3, 4), (3, 4, 3), (4, 3, 4), (5, 4, 3))
  game = after(hatched + [:feed(clutch), :feed(clutch), :next_week, :lift(clutch)])
  expect game.records().snails[6].clutch == clutch
  expect game.records().parents(6) == Parents { mother, father }
}

test "there are four jars" {
  round: List<Move> = [:pair(3, 4), :separate(2), :separate(3), :next_week]
  game = after(round + [:pair(3, 4), :separate(4), :separate(5), :next_week, :pair(3, 4)])
  expect game.refusal(:separate(6)) == :no_free_jar
}

test "one stranger can be collected each week" {
  expect after([:collect]).refusal(:collect) == :has_collected
  expect after([:collect, :next_week]).refusal(:collect) is none
}

test "any move is either made or refused" (moves: [Move]) {
  var game = after(to_grown)
  for move in moves {
    game.play(move) catch _ {}
  }

  expect game.is_in_tank(lefty)
}

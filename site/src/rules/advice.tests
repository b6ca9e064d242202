import ../support/busy { busy_until }
import ../support/games { after, play_all }
import ../support/wander { wander, wander_on }
import ./luck { Seed }
import ./outlook { outlook }
import ./stories { Story }

// Takes all of the advice until the game is won, and gives the week in which it was.
fn weeks_to_win(take game: Game, last_week: Int) -> Int? {
  while game.week <= last_week {
    if game.winning_clutch() is not none { return game.week }
    play_all(edit game, [advise(game)])
  }

  none
}

// Week 4, with two left-coiled clutches (4 and 5) just hatched, and Lefty, 6, 7 and 8 in the tank.
fn two_left_clutches() -> Game {
  after([
    :pair(3, 4), :separate(2), :put_outside(3), :next_week, :feed(2), :feed(2), :next_week,
    :lift(2), :lift(2), :lift(2), :release(3), :release(4), :release(5),
    :pair(6, 8), :separate(4), :separate(5), :next_week,
  ])
}

test "the advice goes for the mate that's nearest to hand" {
  grown = after([:feed(5), :feed(5), :next_week], from: two_left_clutches())
  expect advise(grown) == :lift(5)
  two_taken: List<Move> = [:lift(5), :lift(5), :lift(5), :pair(9, 10)]
  cleared = after(two_taken + [:put_outside(6), :put_outside(7)], from: grown)
  expect advise(cleared) == :pair(lefty, 11)
}

// The first week in which Lefty could pair with something that's being kept and coils left.
fn soonest_win(game: Game) -> Int? {
  records = game.records()
  snails = game.residents().filter(id => id != lefty and records.snails[id].coil == :left)
  clutches = game.kept_clutches().filter(id => records.clutches[id].coil == :left)
  waits = snails.map(id => if game.pets[id].paired_in == game.week { 1 } else { 0 })
    + clutches.map(id => {
      brood = game.broods[id]
      if brood.is_grown { 0 } else if brood.meals + game.leaves >= 2 { 1 } else { 2 }
    })

  game.week + try waits.min()
}

test "once anything coils left, the advice wins as soon as anyone could" {
  seed = each(0..40)
  var game = two_left_clutches()
  for turn in 0..80 {
    next = wander_on(game, Seed(1000 * seed + turn), 1)
    if next == game or next.winning_clutch() is not none { continue }
    game = next
    if soonest_win(game) is some(week) { expect weeks_to_win(game, week) == week }
  }
}

test "the advice wins everyone's first game in week 5" {
  expect weeks_to_win(Game(:siblings, 1), 5) == 5
}

// A game can take any length of time, so these are the limits that a run of ordinary luck meets.
test "the advice wins each tank, more often than not by week 11" {
  story = each(Story.siblings, Story.lone_sibling, Story.grandparents)
  weeks = List.filled_by(9, seed => weeks_to_win(Game(story, u32(seed)), 11))
  expect weeks.count(week => week is not none) >= 5
}

test "the advice never goes round in circles, however the game was left" (
  story: Story,
  seed: Seed,
) {
  var game = wander(story, seed, 60), moves = 0
  loop {
    move = advise(game)
    if move == :next_week { break }
    game.play(move)
    moves += 1
    expect moves < 60
  }
}

type BusyWeek = Int where 12 <= it <= 22

test "in a busy game, no hint releases a snail that a hint has just brought in" (
  story: Story,
  seed: Seed,
  week: BusyWeek,
) {
  set_time_limit(120s)
  var game = busy_until(Game(story, seed), week)
  first_newcomer = game.pets.size
  while outlook(game) == :fair and game.week == week and game.winning_clutch() is none {
    move = advise(game)
    expect not (move is :release(id) and id >= first_newcomer)
    game.play(move)
  }
}

// Each of these comes to a full tank that's too good to thin, and jars that no pairing would beat.
test "the advice doesn't just wait, week after week" {
  var game = each(wander(:grandparents, 248, 268), wander(:siblings, 267, 287)), idle_weeks = 0
  for _ in 0..150 {
    if game.winning_clutch() is not none { break }
    move = advise(game)
    idle_weeks = if move == :next_week { idle_weeks + 1 } else { 0 }
    expect idle_weeks < 5
    game.play(move)
  }
}

// With the claim on `advise`, this means that it never says to wait twice running.
test "when a week has just ended, there's nothing more to wait for" (story: Story, seed: Seed) {
  expect not is_worth_waiting(after([:next_week], from: wander(story, seed, 80)))
}

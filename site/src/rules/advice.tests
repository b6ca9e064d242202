import ./luck { Seed }
import ./stories { Story }
import ./wander { wander }

// Takes all of the advice until the game is won, and gives the week in which it was.
fn weeks_to_win(take game: Game, last_week: Int) -> Int? {
  while game.week <= last_week {
    if game.winning_clutch() is not none { return game.week }
    game.play(advise(game)) catch _ { panic("the advice was refused") }
  }

  none
}

test "the advice wins everyone's first game in week 5" {
  expect weeks_to_win(Game(:siblings, 1), 5) == 5
}

// A game can take any length of time, so these are the limits that a run of ordinary luck meets.
test "the advice wins each tank, more often than not by week 11" {
  story = each(Story.siblings, Story.lone_sibling, Story.grandparents)
  weeks = List.filled_by(9, seed => weeks_to_win(Game(story, u32(seed)), 11))
  expect weeks.count(week => week is not none) >= 5
}

test "the advice never goes round in circles, however the game was left" (
  story: Story,
  seed: Seed,
) {
  var game = wander(story, seed, 60), moves = 0
  loop {
    move = advise(game)
    if move == :next_week { break }
    game.play(move)
    moves += 1
    expect moves < 60
  }
}

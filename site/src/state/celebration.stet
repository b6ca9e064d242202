// A win, from the move that makes it until the player has seen the ending.
import ../rules/game { Game }
import ../rules/own_chart { Score }
import ./save
import ./trophies

// The game as it was when it was won here.
var just_won: Game? = none

// The clutch that the ending is about. There's none once another tab has played on.
pub live clutch = if is_about(save.game) { save.game.winning_clutch() } else { none }

pub fn is_about(game: Game) -> Bool { @just_won == game }

// If the last move won the game, this opens the ending and awards the tank's trophies.
pub fn begin_if_won(before: Game, score: Score?) {
  if before.winning_clutch() is not none or save.game.winning_clutch() is none { return }
  @just_won = save.game
  trophies.record_win(save.game.story, save.game.week)
  if score is some(tally) and tally.is_clean() { trophies.record_clean_chart(save.game.story) }
}

pub fn end() { @just_won = none }

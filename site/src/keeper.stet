// The page's state: the game, and what follows from it.
import ./rules/game { Game }
import ./rules/looks
import ./rules/marks

pub var game = Game(:siblings, 1)

pub live records = @game.family.records
pub live chart = marks.marks(@records)
pub live all_looks = looks.looks(@records, @game.seed)

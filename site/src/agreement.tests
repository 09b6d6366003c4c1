// Compares a try with the model's. It's apart from model.tests, which knows nothing of the code.
import ./attempt { Attempt }
import ./model { Model }

pub fn expect_agreement(attempt: Attempt, model: Model) {
  (game, board) = (attempt.game, model.board)
  expect game.film.patches.map(patch => Int(patch.thickness)) == board.cells.map(cell => cell.units)
  expect (Int(game.lowest), game.turns) == (board.lowest, board.turns)
  expect game.matched_count() == board.matching()
  expect attempt.can_undo() == not model.earlier.is_empty()
  expect (attempt.effort.turns, attempt.effort.had_hint) == (model.turns_spent, model.had_hint)
  expect attempt.effort.stars(model.level.par) == model.stars()
}

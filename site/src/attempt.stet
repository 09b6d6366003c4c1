// One try for a film's stars: the game, the steps that can be undone, and the effort so far.
import extra/undo { History }
import ./game { Game }
import ./progress { Effort }
import ./shape { Side }

pub type Attempt { pub readonly game: Game, pub readonly effort: Effort, history: History<Game> }
  claim @history.max_steps > 0

pub fn Attempt.new(take game: Game) -> Attempt {
  claim result.game == game and not result.can_undo()
  claim result.effort.turns == 0 and not result.effort.had_hint

  Attempt { game, effort: Effort {}, history: History<Game>.new() }
}

// Returns false if the turn isn't allowed.
pub fn Attempt.turn(edit self, side: Side) -> Bool {
  claim result == (old @game).can_turn(side)
  claim if result {
    (old @game).after(side) == @game
      and @can_undo()
      and @after_undo().game == old @game
      and @effort.turns == old @effort.turns + 1
      and @effort.had_hint == old @effort.had_hint
  } else {
    identical(self, old self)
  }

  turned = @game.after(side) else return false
  @history.record(replace(edit @game, turned))
  @effort.turns += 1
  true
}

// Starts the game over, as a step that can be undone. Returns false if it's already at its start.
pub fn Attempt.dip_again(edit self) -> Bool {
  claim result == (old @game.turns > 0)
  claim if result {
    @game == Game(old @game.dipped, old @game.target)
      and @can_undo()
      and @after_undo().game == old @game
      and @effort == old @effort
  } else {
    identical(self, old self)
  }

  if @game.turns == 0 { return false }
  fresh = Game(@game.dipped, @game.target)
  @history.record(replace(edit @game, fresh))
  true
}

pub fn Attempt.can_undo(self) -> Bool { @history.can_undo() }

// Returns false if there's no step to undo.
pub fn Attempt.undo(edit self) -> ignorable Bool {
  claim result == old @can_undo()

  // Going back never wins back a star.
  claim @effort == old @effort
  claim if not old @can_undo() { @game == old @game }

  @history.undo(edit @game)
}

// Notes that a hint was given. Returns false once the game is over, when there's none to give.
pub fn Attempt.take_hint(edit self) -> Bool {
  claim result == (@game.outcome() == :playing)
  claim @effort.had_hint == (old @effort.had_hint or result)
  claim @effort.turns == old @effort.turns
  claim @game == old @game and identical(@history, old @history)

  if @game.outcome() != :playing { return false }
  @effort.had_hint = true
  true
}

// A claim can't call `undo` itself, since that edits its attempt.
pub fn Attempt.after_undo(self) -> Attempt {
  var attempt = self
  attempt.undo()
  attempt
}

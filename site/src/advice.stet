// The line of advice beside the wand.
import ./attempt { Attempt }
import ./game { Game }
import ./shape { Side }
import ./solver { shortest_win }

// No film's par is higher, so a fresh film's hint always names a turn.
const hint_depth = 6
const most_undos = 6

pub type Hint = turn(side: Side, turns_to_match: Int) | undo(steps: Int) | dip_again

pub fn hint_for(attempt: Attempt) -> Hint {
  // The limits are written out here, so that a slip in a constant can't change the claims too.
  claim match result {
    :turn(side, turns) =>
      shortest_win(attempt.game, 6) is some(route) and route.first() == side and route.size == turns
    :undo(steps) => 1 <= steps <= 6
      and is_near_match(undone(attempt, steps).game)
      and every fewer in 0..steps { not is_near_match(undone(attempt, fewer).game) }
    :dip_again => every steps in 0..=6 { not is_near_match(undone(attempt, steps).game) }
  }

  if first_turn(attempt.game) is some((side, turns)) { return :turn(side, turns) }
  var earlier = attempt
  for steps in 1..=most_undos {
    earlier.undo()
    if first_turn(earlier.game) is not none { return :undo(steps) }
  }

  :dip_again
}

// A player who undoes as they're told and asks again is given a turn. One who stops short isn't.
pub proof fn undoing_leads_to_a_turn(attempt: Attempt, steps: Int) {
  require hint_for(attempt) == :undo(steps)
  claim undone(attempt, steps).game.outcome() == :playing
  claim hint_for(undone(attempt, steps)) is :turn(_, _)
  claim every fewer in 0..steps { hint_for(undone(attempt, fewer)) is not :turn(_, _) }
}

// The first turn of a shortest way to the match, and how long that way is.
fn first_turn(game: Game) -> (Side, Int)? {
  route = try shortest_win(game, hint_depth)
  (try route.first(), route.size)
}

spec fn is_near_match(game: Game) -> Bool {
  shortest_win(game, 6) is some(route) and route.size > 0
}

// An attempt after some presses of Undo.
spec fn undone(attempt: Attempt, steps: Int) -> Attempt {
  if steps <= 0 { attempt } else { undone(attempt, steps - 1).after_undo() }
}

pub fn Hint.words(self) -> Text {
  dead_end = "There's no match within {hint_depth} turns of here."
  match self {
    :turn(side, turns) =>
      "Turn side {side.letter} down. The match is {turns.with_noun("turn", "turns")} away."
    :undo(steps) => "{dead_end} Undo {steps.with_noun("step", "steps")}, or dip again."
    :dip_again => "{dead_end} Dip again."
  }
}

// What to say when no hint has been asked for.
pub fn reminder_for(game: Game, par: Int) -> Text {
  if game.outcome() == :playing and game.turns >= par {
    "There was a shorter way. Liquid doesn't always run back, so you may need to undo."
  } else {
    "Each turn, a patch passes 1 unit downhill, or 2 if it holds 4 or more."
  }
}

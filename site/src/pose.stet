// How the wand looks just now. A turn changes the game at once, and the pose chases it, so no input
// ever has to wait for an animation or can be lost in one.
import math { pi, tau }
import ./game { Game }
import ./layout { angle_for }

// The higher a rate, the sooner the pose catches up.
const turn_rate = 9.0
const drain_rate = 5.5

pub data Pose {
  angle: F64,
  thicknesses: List<F64>,
  // The clock that the swirls follow.
  seconds: F64 = 0.0,
  // How long ago the pose caught up with a game that's over.
  seconds_since_end: F64? = none,
}

pub fn Pose.at_rest(game: Game) -> Pose {
  Pose {
    angle: angle_for(game.film.shape, game.lowest),
    thicknesses: game.film.patches.map(patch => F64(patch.thickness)),
    seconds_since_end: if game.outcome() == :playing { none } else { 60.0 },
  }
}

// While a hand holds the wand at some angle, it stays there.
pub fn Pose.advance(edit self, game: Game, seconds: F64, held_at: F64? = none) {
  @seconds += seconds
  @angle = held_at else @angle
  left_to_turn = shortest_turn(@angle, held_at else angle_for(game.film.shape, game.lowest))
  @angle += left_to_turn * eased(turn_rate, seconds)

  // The liquid starts to run once the new side is nearly down.
  if left_to_turn.abs() < 0.3 {
    for index, patch in game.film.patches {
      @thicknesses[index] += (F64(patch.thickness) - @thicknesses[index])
        * eased(drain_rate, seconds)
    }
  }

  has_ended = game.outcome() != :playing and @has_drained(game)
  @seconds_since_end = if has_ended { (@seconds_since_end else 0.0) + seconds } else { none }
}

pub fn Pose.has_drained(self, game: Game) -> Bool {
  for index, patch in game.film.patches {
    if (F64(patch.thickness) - @thicknesses[index]).abs() > 0.15 { return false }
  }

  true
}

// An exact half turn goes clockwise, even if the last turn hasn't quite finished.
pub fn shortest_turn(from: F64, to: F64) -> F64 {
  most_counterclockwise = pi - 0.1
  (to - from + most_counterclockwise).floor_mod(tau) - most_counterclockwise
}

fn eased(rate: F64, seconds: F64) -> F64 { 1.0 - (-rate * seconds).exp() }

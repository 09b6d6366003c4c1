// Finds the shortest way to win, for hints and to work out each film's par.
import ./film {
  Film, Thickness, drain, drains_alike, drains_to, has_slope, has_units, is_slope,
  threads_fix_the_slope,
}
import ./game { Game }
import ./shape { Shape, Side }

part proofs/solver

// A search tries some 20,000 positions, so what no turn changes is worked out once. For each side,
// `slopes` has the patch that each patch drains into.
type Course { shape: Shape, slopes: List<List<Int?>>, target: List<Thickness> }
  claim @slopes.size == Side.all.size and every slope in @slopes { is_slope(slope, @target.size) }

// The sides to bring down, in order. It's none if the game can't be won in `max_turns` more turns.
pub fn shortest_win(start: Game, max_turns: Int) -> List<Side>? {
  claim if result is some(sides) { wins(start, sides) and sides.size <= max(max_turns, 0) }

  claim if result is some(sides) and sides.size > 0 { start.outcome() == :playing }

  // No shorter way wins, and if it finds none, there's none within the limit.
  spec too_few = if result is some(sides) { sides.size - 1 } else { max_turns }
  claim every sides: List<Side> {
    if sides.size <= too_few { not wins(start, sides) }
  }

  slopes = Side.all.map(side => start.film.slope(side))
  course = Course { shape: start.film.shape, slopes, target: start.target }
  for turns in 0..=max(max_turns, 0) {
    invariant has_no_win(start, turns - 1)

    if course.win_within(start, turns) is some(route) { return route }
  }

  none
}

// This plays the game itself, which is slow, so it only follows the turns that `can_win` passes.
fn Course.win_within(self, game: Game, turns: Int) -> List<Side>? {
  proved require turns >= 0 and is_course_of(self, game)
  claim if result is some(sides) {
    wins(game, sides) and sides.size <= turns and (sides.is_empty() or game.outcome() == :playing)
  } else {
    has_no_win(game, turns)
  }

  if game.outcome() == :matched { return [] }
  if turns == 0 { return none }
  for at, side in Side.all {
    invariant every tried: Side {
      if Int(tried) < at { has_no_win_by(game, turns, tried) }
    }

    next = game.after(side) else continue
    units = next.film.thicknesses()
    proof turning_keeps_the_course(self, game, side)
    if @can_win(units, side, turns - 1) and @win_within(next, turns - 1) is some(rest) {
      proof played_from_the_front(game, [side] + rest)
      return [side] + rest
    }
  }

  proof dead_ends_stop_a_win(game, turns)
  none
}

// Looks ahead on bare thicknesses.
fn Course.can_win(self, units: [Thickness], lowest: Side, turns: Int) -> Bool {
  proved require turns >= 0 and units.size == @target.size
  claim result or is_lost(self, units, lowest, turns)

  // A patch loses at most 2 units in a turn, so one that's too thick rules out every route.
  for patch, thickness in units {
    if thickness == 0 or thickness - 2 * turns > @target[patch] {
      proof hopeless_patch_loses(self, units, lowest, turns, patch)
      return false
    }
  }

  if units == @target { return true }
  for at, side in Side.all {
    // No win begins with any of the sides that have been tried.
    invariant every tried: Side {
      if Int(tried) < at { is_dead_end(self, units, lowest, turns, tried) }
    }

    if turns == 0 or side == lowest or not @shape.has_side(side) { continue }
    after = drain(units, @slopes[at])
    if @can_win(after, side, turns - 1) { return true }
    proof losing_turn_is_a_dead_end(self, units, lowest, turns, side, after)
  }

  proof dead_ends_lose(self, units, lowest, turns)
  false
}

// A player who takes the first turn of a route and asks again is one turn nearer. So hints never
// go around in a circle, give up halfway or pop the film.
pub proof fn first_turn_gets_nearer(game: Game, max_turns: Int, route: List<Side>) {
  require shortest_win(game, max_turns) == route, route.size > 0
  claim game.after(route[0]) is some(next)
    and next.outcome() != :burst
    and shortest_win(next, max_turns)?.size == route.size - 1

  first_turn_was_taken(game, route)

  if game.after(route[0]) is some(next) {
    any_win_is_found(next, max_turns, route[1..])
    if shortest_win(next, max_turns) is some(rest) {
      played_from_the_front(game, [route[0]] + rest)
    }
  }
}

// Whether each of these turns is allowed when it comes, and they end in a match.
pub spec fn wins(start: Game, sides: [Side]) -> Bool {
  played(start, sides) is some(end) and end.outcome() == :matched
}

// The game after some turns, or none if one of them is refused.
spec fn played(start: Game, sides: [Side]) -> Game? {
  claim if result is some(end) { end.dipped == start.dipped and end.target == start.target }

  last = sides.last() else return start
  before = try played(start, sides[..sides.size - 1])
  before.after(last)
}

// Finds the shortest way to win, for hints and to work out each film's par.
import ./film { Film, Thickness, outflow }
import ./game { Game }
import ./shape { Side }

part proofs/solver

// A search tries some 20,000 positions, so what no turn changes is worked out once. For each of the
// wand's sides, `slopes` has the patch that each patch drains into.
data Course { slopes: List<List<Int?>>, target: List<Thickness> }

// The sides to bring down, in order. It's none if the game can't be won in `max_turns` more turns.
pub fn shortest_win(start: Game, max_turns: Int) -> List<Side>? {
  claim if result is some(sides) { wins(start, sides) and sides.size <= max(max_turns, 0) }

  // No shorter way wins, and if it finds none, there's none within the limit.
  spec too_few = if result is some(sides) { sides.size - 1 } else { max_turns }
  claim every sides: List<Side> {
    if sides.size <= too_few { not wins(start, sides) }
  }

  film = start.film
  slopes = List.filled_by(film.shape.side_count, side => film.slope(Side.all[side]))
  course = Course { slopes, target: start.target }
  for turns in 0..=max(max_turns, 0) {
    if course.win_within(film.thicknesses(), start.lowest, turns) is some(route) { return route }
  }

  none
}

fn Course.win_within(self, units: [Thickness], lowest: Side, turns: Int) -> List<Side>? {
  // A patch loses at most 2 units in a turn, so one that's too thick rules out every route.
  for patch, thickness in units {
    if thickness == 0 or thickness - 2 * turns > @target[patch] { return none }
  }

  if units == @target { return [] }
  if turns == 0 { return none }
  for index, slope in @slopes {
    side = Side.all[index]
    if side == lowest { continue }
    if @win_within(drained(units, slope), side, turns - 1) is some(rest) { return [side] + rest }
  }

  none
}

fn drained(units: [Thickness], slope: [Int?]) -> List<Thickness> {
  var after: List<Thickness> = units
  for from, below in slope {
    to = below else continue
    amount = outflow(units[from])
    after[from] -= amount
    after[to] += amount
  }

  after
}

// A player who takes the first turn of a route and asks again is one turn nearer. So hints never
// go around in a circle, give up halfway or pop the film.
pub proof fn first_turn_gets_nearer(game: Game, max_turns: Int, route: List<Side>) {
  require shortest_win(game, max_turns) == route, route.size > 0
  claim game.after(route[0]) is some(next)
    and next.outcome() != :burst
    and shortest_win(next, max_turns)?.size == route.size - 1

  played_from_the_front(game, route)
  if game.after(route[0]) is some(next) {
    prove wins(next, route[1..])
    if shortest_win(next, max_turns) is some(rest) {
      played_from_the_front(game, [route[0]] + rest)
      prove wins(game, [route[0]] + rest)
    }
  }
}

// Whether each of these turns is allowed when it comes, and they end in a match.
pub spec fn wins(start: Game, sides: [Side]) -> Bool {
  played(start, sides) is some(end) and end.outcome() == :matched
}

// The game after some turns, or none if one of them is refused.
spec fn played(start: Game, sides: [Side]) -> Game? {
  claim if result is some(end) { end.dipped == start.dipped and end.target == start.target }

  last = sides.last() else return start
  before = try played(start, sides[..sides.size - 1])
  before.after(last)
}

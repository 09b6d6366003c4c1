// Finds the shortest way to win, for hints and to check each level's par.
import ./film { Film, Thickness }
import ./game { Game }
import ./shape { Side }

part proofs/solver

data Route { game: Game, sides: List<Side> }

// The sides to bring down, in order. It's none if the game can't be won in `max_turns` more turns.
pub fn shortest_win(start: Game, max_turns: Int) -> List<Side>? {
  claim if result is some(sides) { wins(start, sides) and sides.size <= max(max_turns, 0) }

  // No shorter way wins, and if it finds none, there's none within the limit.
  spec too_few = if result is some(sides) { sides.size - 1 } else { max_turns }
  claim every sides: List<Side> {
    if sides.size <= too_few { not wins(start, sides) }
  }

  var seen = Set<(Side, List<Thickness>)>()
  var routes = Deque<Route>()
  routes.push_back(Route { game: start, sides: [] })

  // Every route that has been queued, of which the first `done` have been dealt with.
  spec var found = routes.items()
  spec var done = 0

  while routes.pop_front() is some(route) {
    invariant 0 <= done <= found.size and routes.items() == found[done..]
    invariant is_orderly_search(start, found, seen, max_turns)
    invariant every i in 0..done { is_explored(found, found[i], max_turns) }
    invariant done == found.size or are_within(found, found[done].sides.size + 1)

    if route.game.outcome() == :matched {
      proof no_win_was_missed(start, found, max_turns, route.sides.size - 1)
      return route.sides
    }

    spec done += 1
    if route.sides.size >= max_turns { continue }
    for at, side in Side.all {
      invariant done <= found.size and routes.items() == found[done..] and found[done - 1] == route
      invariant is_orderly_search(start, found, seen, max_turns)
      invariant every i in 0..done - 1 { is_explored(found, found[i], max_turns) }
      invariant are_within(found, route.sides.size + 1)
      invariant every tried: Side {
        if Int(tried) < at { is_followed(found, route, tried) }
      }

      game = route.game.after(side) else continue
      proof key_tells_films_apart(found, game)
      if seen.add((side, game.film.thicknesses())) {
        routes.push_back(Route { game, sides: route.sides + [side] })
        spec found = found + [routes[routes.size - 1]]
      }
    }
  }

  proof no_win_was_missed(start, found, max_turns, max_turns)
  none
}

// A player who takes the first turn of a route and asks again is one turn nearer. So hints never
// go around in a circle, give up halfway or pop the film.
pub proof fn first_turn_gets_nearer(game: Game, max_turns: Int, route: List<Side>) {
  require shortest_win(game, max_turns) == route, route.size > 0
  claim game.after(route[0]) is some(next)
    and next.outcome() != :burst
    and shortest_win(next, max_turns)?.size == route.size - 1

  played_from_the_front(game, route)
  if game.after(route[0]) is some(next) {
    prove wins(next, route[1..])
    if shortest_win(next, max_turns) is some(rest) {
      played_from_the_front(game, [route[0]] + rest)
      prove wins(game, [route[0]] + rest)
    }
  }
}

// Whether each of these turns is allowed when it comes, and they end in a match.
pub spec fn wins(start: Game, sides: [Side]) -> Bool {
  played(start, sides) is some(end) and end.outcome() == :matched
}

// The game after some turns, or none if one of them is refused.
spec fn played(start: Game, sides: [Side]) -> Game? {
  claim if result is some(end) { end.dipped == start.dipped and end.target == start.target }

  last = sides.last() else return start
  before = try played(start, sides[..sides.size - 1])
  before.after(last)
}

// Finds the shortest way to win, for hints and to check each level's par.
import ./film { Thickness }
import ./game { Game }
import ./shape { Side }

data Route { game: Game, sides: List<Side> }

// The sides to bring down, in order. It's none if the game can't be won in `max_turns` more turns.
pub fn shortest_win(start: Game, max_turns: Int) -> List<Side>? {
  claim if result is some(sides) { wins(start, sides) and sides.size <= max(max_turns, 0) }

  var seen = Set<(Side, List<Thickness>)>()
  var routes = Deque<Route>()
  routes.push_back(Route { game: start, sides: [] })

  while routes.pop_front() is some(route) {
    invariant every waiting in routes { is_legal(start, waiting, max_turns) }

    if route.game.outcome() == :matched { return route.sides }
    if route.sides.size >= max_turns { continue }
    for side in Side.all {
      invariant every waiting in routes { is_legal(start, waiting, max_turns) }

      game = route.game.after(side) else continue
      if seen.add((side, game.film.thicknesses())) {
        routes.push_back(Route { game, sides: route.sides + [side] })
      }
    }
  }

  none
}

// Whether each of these turns is allowed when it comes, and they end in a match.
pub spec fn wins(start: Game, sides: [Side]) -> Bool {
  played(start, sides) is some(end) and end.outcome() == :matched
}

// The game after some turns, or none if one of them is refused.
spec fn played(start: Game, sides: [Side]) -> Game? {
  last = sides.last() else return start
  before = try played(start, sides[..sides.size - 1])
  before.after(last)
}

spec fn is_legal(start: Game, route: Route, max_turns: Int) -> Bool {
  played(start, route.sides) == route.game and route.sides.size <= max(max_turns, 0)
}

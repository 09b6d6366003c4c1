// Finds the shortest way to win, for hints and to check each level's par.
import ./film { Thickness }
import ./game { Game }
import ./shape { Side }

data Route { game: Game, sides: List<Side> }

// The sides to bring down, in order. It's none if the game can't be won in `max_turns` more turns.
pub fn shortest_win(start: Game, max_turns: Int) -> List<Side>? {
  var seen = Set<(Side, List<Thickness>)>()
  var routes = Deque<Route>()
  routes.push_back(Route { game: start, sides: [] })

  while routes.pop_front() is some(route) {
    if route.game.outcome() == :matched { return route.sides }
    if route.sides.size >= max_turns { continue }
    for side in Side.all {
      game = route.game.after(side) else continue
      if seen.add((side, game.film.thicknesses())) {
        routes.push_back(Route { game, sides: route.sides + [side] })
      }
    }
  }

  none
}

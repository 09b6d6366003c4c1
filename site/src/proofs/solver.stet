// Why the search misses no win, though it drops each route that leads somewhere it has already
// been. Throughout, `found` is every route that it has queued.
part of solver

spec fn is_orderly_search(
  start: Game,
  found: [Route],
  seen: Set<(Side, List<Thickness>)>,
  max_turns: Int,
) -> Bool {
  reaches(found, start.film, start.lowest, 0)
    and are_legal(start, found)
    and are_within(found, max(max_turns, 0))
    and are_shortest_first(found)
    and every key in seen {
      any route in found { key_of(route.game) == key }
    }
}

spec fn are_legal(start: Game, found: [Route]) -> Bool {
  every route in found { played(start, route.sides) == route.game }
}

spec fn are_within(found: [Route], turns: Int) -> Bool {
  every route in found { route.sides.size <= turns }
}

spec fn are_shortest_first(found: [Route]) -> Bool {
  every later in 0..found.size {
    every earlier in 0..later { found[earlier].sides.size <= found[later].sides.size }
  }
}

spec fn key_of(game: Game) -> (Side, [Thickness]) {
  (game.lowest, game.film.patches.map(patch => patch.thickness))
}

// Whether some route gets to a position within this many turns.
spec fn reaches(found: [Route], film: Film, lowest: Side, turns: Int) -> Bool {
  any route in found {
    route.game.film == film and route.game.lowest == lowest and route.sides.size <= turns
  }
}

// Whether the search has got to where one more turn would take a route, by that way or another.
spec fn is_followed(found: [Route], route: Route, side: Side) -> Bool {
  not route.game.can_turn(side)
    or reaches(found, route.game.film.drained(side), side, route.sides.size + 1)
}

spec fn is_explored(found: [Route], route: Route, max_turns: Int) -> Bool {
  route.game.outcome() != :matched
    and (route.sides.size >= max_turns or every side: Side { is_followed(found, route, side) })
}

// A key leaves out the wand and its threads, which is safe because no turn changes them.
proof fn key_tells_films_apart(found: [Route], game: Game) {
  require every route in found { route.game.dipped == game.dipped }
  claim every route in found {
    if key_of(route.game) == key_of(game) { route.game.film == game.film }
  }
}

// If each route of up to `depth` turns has been explored, then no sequence that short wins.
proof fn no_win_was_missed(start: Game, found: [Route], max_turns: Int, depth: Int) {
  require depth <= max_turns or depth < 0
  require reaches(found, start.film, start.lowest, 0), are_legal(start, found)
  require every route in found {
    route.sides.size > depth or is_explored(found, route, max_turns)
  }

  claim every sides: List<Side> {
    if sides.size <= depth { not wins(start, sides) }
  } by {
    was_reached(start, found, max_turns, sides)
  }
}

// Wherever a sequence of turns ends, some route got there as soon.
proof fn was_reached(start: Game, found: [Route], max_turns: Int, sides: [Side]) {
  require sides.size <= max_turns, reaches(found, start.film, start.lowest, 0)
  require every route in found {
    route.sides.size >= sides.size or is_explored(found, route, max_turns)
  }

  claim if played(start, sides) is some(end) { reaches(found, end.film, end.lowest, sides.size) }

  if sides.size > 0 {
    was_reached(start, found, max_turns, sides[..sides.size - 1])
  }
}

proof fn played_from_the_front(start: Game, sides: [Side]) {
  require sides.size > 0
  claim played(start, sides)
    == if start.after(sides[0]) is some(next) { played(next, sides[1..]) } else { none }

  if sides.size > 1 { played_from_the_front(start, sides[..sides.size - 1]) }
}

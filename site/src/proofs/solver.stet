// Why the search misses no win.
part of solver

spec fn is_course_of(course: Course, game: Game) -> Bool {
  course.shape == game.film.shape
    and course.target == game.target
    and every side: Side { has_slope(game.film, side, course.slopes[Int(side)]) }
}

// Whether a game is at this position of the search.
spec fn describes(course: Course, units: [Thickness], lowest: Side, game: Game) -> Bool {
  is_course_of(course, game) and has_units(game.film, units) and lowest == game.lowest
}

spec fn has_no_win(game: Game, turns: Int) -> Bool {
  every sides: List<Side> {
    if sides.size <= turns { not wins(game, sides) }
  }
}

// Whether no win within some turns begins with this side.
spec fn has_no_win_by(game: Game, turns: Int, side: Side) -> Bool {
  turns <= 0 or if game.after(side) is some(next) { has_no_win(next, turns - 1) } else { true }
}

// These two say the same of every game that's at a position.
spec fn is_lost(course: Course, units: [Thickness], lowest: Side, turns: Int) -> Bool {
  every game: Game {
    if describes(course, units, lowest, game) { has_no_win(game, turns) }
  }
}

spec fn is_dead_end(
  course: Course,
  units: [Thickness],
  lowest: Side,
  turns: Int,
  side: Side,
) -> Bool {
  turns == 0 or side == lowest or Int(side) >= course.shape.side_count or every game: Game {
    if describes(course, units, lowest, game) { has_no_win_by(game, turns, side) }
  }
}

proof fn turning_keeps_the_course(course: Course, game: Game, side: Side) {
  require is_course_of(course, game)
  claim if game.after(side) is some(next) { is_course_of(course, next) }

  if game.after(side) is some(next) {
    prove every other: Side { has_slope(next.film, other, course.slopes[Int(other)]) } by {
      threads_fix_the_slope(game.film, next.film, other, course.slopes[Int(other)])
    }
  }
}

proof fn draining_follows_the_game(
  course: Course,
  units: [Thickness],
  game: Game,
  side: Side,
  after: [Thickness],
) {
  require describes(course, units, game.lowest, game),
    drains_to(units, course.slopes[Int(side)], after)
  claim if game.after(side) is some(next) { describes(course, after, side, next) }

  turning_keeps_the_course(course, game, side)
  if game.after(side) is some(next) {
    drains_alike(game.film, side, next.film, units, course.slopes[Int(side)], after)
  }
}

proof fn losing_turn_is_a_dead_end(
  course: Course,
  units: [Thickness],
  lowest: Side,
  turns: Int,
  side: Side,
  after: [Thickness],
) {
  require drains_to(units, course.slopes[Int(side)], after)
  require is_lost(course, after, side, turns - 1)
  claim is_dead_end(course, units, lowest, turns, side)

  prove every game: Game {
    if describes(course, units, lowest, game) { has_no_win_by(game, turns, side) }
  } by {
    draining_follows_the_game(course, units, game, side, after)
  }
}

proof fn dead_ends_lose(course: Course, units: [Thickness], lowest: Side, turns: Int) {
  require units != course.target,
    every side: Side { is_dead_end(course, units, lowest, turns, side) }
  claim is_lost(course, units, lowest, turns)

  prove every game: Game {
    if describes(course, units, lowest, game) { has_no_win(game, turns) }
  } by {
    win_reaches_the_target(game, [])
    dead_ends_stop_a_win(game, turns)
  }
}

proof fn dead_ends_stop_a_win(game: Game, turns: Int) {
  require not wins(game, []), every side: Side { has_no_win_by(game, turns, side) }
  claim has_no_win(game, turns)

  prove every sides: List<Side> {
    if 0 < sides.size <= turns { not wins(game, sides) }
  } by {
    first_turn_was_taken(game, sides)
    first_turn_of_a_win(game, sides)
  }
}

proof fn hopeless_patch_loses(
  course: Course,
  units: [Thickness],
  lowest: Side,
  turns: Int,
  patch: Int,
) {
  require 0 <= patch < units.size,
    units[patch] == 0
      or (patch < course.target.size and units[patch] - 2 * turns > course.target[patch])
  claim is_lost(course, units, lowest, turns)

  prove every game: Game {
    if describes(course, units, lowest, game) { has_no_win(game, turns) }
  } by {
    prove every sides: List<Side> {
      if sides.size <= turns { not wins(game, sides) }
    } by {
      win_reaches_the_target(game, sides)
      patches_thin_slowly(game, sides, patch)
      if sides.size > 0 { first_turn_of_a_win(game, sides) }
    }
  }
}

proof fn win_reaches_the_target(game: Game, sides: [Side]) {
  claim if wins(game, sides) {
    played(game, sides) is some(end)
      and has_units(end.film, game.target)
      and every patch in end.film.patches { patch.thickness > 0 }
  }
}

// This says it without calling `after`, since a lemma only covers the calls in it that return.
proof fn first_turn_was_taken(game: Game, sides: [Side]) {
  require sides.size > 0, played(game, sides) is not none
  claim played(game, sides[..1]) is not none

  if sides.size > 1 { first_turn_was_taken(game, sides[..sides.size - 1]) }
}

proof fn first_turn_of_a_win(game: Game, sides: [Side]) {
  require sides.size > 0
  claim if wins(game, sides) {
    game.after(sides[0]) is some(next) and wins(next, sides[1..])
  }

  claim if wins(game, sides) {
    sides[0] != game.lowest
      and Int(sides[0]) < game.film.shape.side_count
      and every patch in game.film.patches { patch.thickness > 0 }
  }

  played_from_the_front(game, sides)
}

proof fn patches_thin_slowly(start: Game, sides: [Side], patch: Int) {
  require 0 <= patch < start.target.size
  claim if played(start, sides) is some(end) {
    end.film.patches[patch].thickness >= start.film.patches[patch].thickness - 2 * sides.size
  }

  if sides.size > 0 { patches_thin_slowly(start, sides[..sides.size - 1], patch) }
}

proof fn played_from_the_front(start: Game, sides: [Side]) {
  require sides.size > 0
  claim played(start, sides)
    == if start.after(sides[0]) is some(next) { played(next, sides[1..]) } else { none }

  if sides.size > 1 { played_from_the_front(start, sides[..sides.size - 1]) }
}

proof fn any_win_is_found(game: Game, max_turns: Int, sides: List<Side>) {
  require wins(game, sides), sides.size <= max_turns
  claim shortest_win(game, max_turns) is some(route) and route.size <= sides.size
}

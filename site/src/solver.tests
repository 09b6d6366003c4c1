import ./sketch { read_film, read_thicknesses }

// Tries every sequence of turns, with none of the solver's shortcuts.
fn can_win(game: Game, turns: Int) -> Bool {
  if game.outcome() == :matched { return true }
  turns > 0 and Side.all.any(side => game.after(side) is some(next) and can_win(next, turns - 1))
}

test "the route that's found wins, and none is shorter" (turns: [Side; 4]) {
  film = each(
    read_film(:square, "aab abb abb", "433 353 334"),
    read_film(:round, ".a. a.a .a. b.b .b.", ".3. 4.3 .5. 3.4 .3."),
  )
  var end = copy film
  for side in turns {
    if film.shape.has_side(side) { end = end.drained(side) }
  }

  var game = Game(film, end.thicknesses())
  route = shortest_win(game, 4) else {
    expect not can_win(game, 4)
    return
  }

  expect route.is_empty() or not can_win(game, route.size - 1)
  for side in route { expect game.turn(side) }
  expect game.outcome() == :matched
}

test "the search stops at its limit" {
  game = Game(read_film(:square, "a a a", "3 3 3"), read_thicknesses("2 4 3"))
  expect shortest_win(game, 1) is none
  expect shortest_win(game, 2) == [:c, :a]
}

test "a patch that has to lose two units in every turn isn't given up on" {
  game = Game(read_film(:round, ".a. a.a", ".9. 1.1"), read_thicknesses(".3. 5.3"))
  expect shortest_win(game, 3) == [:f, :b, :f]
}

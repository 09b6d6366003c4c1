import ./sketch { read_film, read_thicknesses }

fn strip(start: Str, target: Str) -> Game {
  Game(read_film(:square, "aaa", start), read_thicknesses(target))
}

test "a game is won when every patch matches, and then takes no more turns" {
  var game = strip("333", "234")
  expect game.outcome() == :playing and game.matched_count() == 1
  expect game.turn(:b)
  expect game.outcome() == :matched and game.matched_count() == 3
  expect not game.turn(:d)
  expect game.turns == 1
}

test "a turn has to bring down another side that the wand has" {
  var game = strip("333", "234")
  expect not game.turn(each(Side.a, Side.e, Side.f))
  expect game == strip("333", "234")
}

test "a burst is warned of, and ends the game" {
  var game = strip("144", "333")
  expect game.would_burst(:b) and not game.would_burst(:d)
  expect game.turn(:b)
  expect game.outcome() == :burst
  expect not game.turn(:d) and not game.would_burst(:d)
}

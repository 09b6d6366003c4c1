import ./design { read_design }
import ./helpers { sketched }
import ./model { Board, board_of }

test "each of the 18 films is as its level gives it" {
  index = each(0..levels.size)
  (level, puzzle) = (levels[index], originals[index])
  expect board_of(puzzle.design) == Board(level)
  expect puzzle.name == level.name and puzzle.tip == level.tip and puzzle.par == level.par

  // So no film of a player's own can share its stars or its try.
  expect puzzle.saved_as == level.name and read_design(puzzle.saved_as) is none
}

expect Set.of(originals.map(puzzle => puzzle.id)).size == 18

test "only a design that has a par makes a puzzle" {
  (picture, par) = each(
    ("444 243 222", some(3)),
    ("333 333 333", none),
    ("233 333 333", none),
    ("243 444 222", none),
  )
  expect make_puzzle("Mine", sketched(picture))?.par == par
}

test "a name has 1 to 24 characters, however many bytes they take" {
  character = each("a", "ë", "e\u{308}", "🫧", "🇳🇴", "👩🏽‍❤️‍💋‍👨🏿")
  expect [0, 1, 24, 25].map(count => Name.of(character.repeat(count)) is not none)
    == [false, true, true, false]
}

test "a name is one line, with no space around it" {
  expect Name.of(each(" a", "a\u{a0}", "\u{3000}", "a\nb", "a\rb")) is none
}

expect Name.of("e" + "\u{308}".repeat(100_000)) is none

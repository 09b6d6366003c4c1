import ./helpers { random_design, sketched }
import ./model { board_of }

test "a design is read back from its code" (frame: Frame, seed: Int) {
  design = random_design(frame, seed, 25)
  expect read_design(design.code()) == design
}

test "an id is written as it always was, since saves are kept under it" {
  expect sketched("444 222 333", pools: "ccc ccc aaa").id()
    == "square3-aaaaaabbb-333333333-444222333"
}

test "a code is refused if a part is missing, too long or out of range" {
  expect read_design(
    each(
      "",
      "square3-aaaaaaaaa-333333333",
      "square3-aaaaaaaaa-333333333-44422233",
      "square3-aaaaaaaaa-333333333-4442223333",
      "square3-aaaaaaaaa-333333333-444222333-",
      "square4-aaaaaaaaa-333333333-444222333",
      "square9-aaaaaaaaa-333333333-444222333",
      "square3-aaaaaaaaz-333333333-444222333",
      "square3-aaaaaaaé-333333333-444222333",
      "square3-aaaaaaaaa-033333333-444222333",
      "square3-aaaaaaaaa-:33333333-444222333",
      "square3-aaaaaaaaa-333333333-544222333",
      "square3-aaaaaaaaa-333333333-144222333",
    )
  ) is none
}

test "an id keeps the threads, and the letters don't change it" (frame: Frame, seed: Int) {
  design = random_design(frame, seed, each(2, 4))
  board = board_of(design)
  read_back = read_design(design.id()) else panic("an id is a code")
  expect board_of(read_back).threads() == board.threads()
  expect read_back == Design { ..design, pools: read_back.pools }

  // This gives each pool a letter of its own, which depends on the threads alone.
  pools = List.filled_by(frame.patch_count, patch => Pool(24 - board.pool_around(patch)[0]))
  expect Design { ..design, pools }.id() == design.id()
}

import ./sketch { read_film, read_thicknesses }

fn drains(shape: Shape, pools: Str, before: Str, lowest: Side, after: Str) -> Bool {
  read_film(shape, pools, before).drained(lowest).thicknesses() == read_thicknesses(after)
}

test "an even film drains into bands, toward whichever side is lowest" {
  (lowest, after) = each(
    (Side.a, "222 333 444"),
    (Side.b, "234 234 234"),
    (Side.c, "444 333 222"),
    (Side.d, "432 432 432"),
  )
  expect drains(:square, "aaa aaa aaa", "333 333 333", lowest, after)
}

test "a round wand drains six ways" {
  (lowest, after) = each(
    (Side.a, ".2. 2.2 .3. 4.4 .4."),
    (Side.b, ".2. 2.4 .3. 2.4 .4."),
    (Side.c, ".4. 2.4 .3. 2.4 .2."),
    (Side.d, ".4. 4.4 .3. 2.2 .2."),
    (Side.e, ".4. 4.2 .3. 4.2 .2."),
    (Side.f, ".2. 4.2 .3. 4.2 .4."),
  )
  expect drains(:round, ".a. a.a .a. a.a .a.", ".3. 3.3 .3. 3.3 .3.", lowest, after)
}

test "a patch of four or more passes two units, judged by its thickness before the turn" {
  expect drains(:square, "aaaa", "4393", :b, "2485")
}

test "liquid pools behind a thread" { expect drains(:square, "aabb", "3333", :b, "2424") }

test "a patch with one unit lasts if it's fed or held, and otherwise bursts" {
  expect drains(:square, "aaa", "313", :b, "214")
  expect drains(:square, "abb", "133", :b, "124")
  film = read_film(:square, "aaa", "133")
  expect not film.is_burst()
  expect film.drained(:b).is_burst()
}

import ./solver { shortest_win }

test "each level can be won in its par, and in no fewer turns" {
  level = levels[each(0..levels.size)]
  expect shortest_win(level.dip(), level.par)?.size == level.par
}

test "each target is all gold, magenta and green" {
  expect Set.of(levels[each(0..levels.size)].dip().target) == Set.of([2, 3, 4])
}

test "each level's three sketches have their patches in the same places" {
  level = levels[each(0..levels.size)]
  expect outline(level.start) == outline(level.pools)
  expect outline(level.goals) == outline(level.pools)
}

fn outline(sketch: Str) -> List<u8> {
  sketch.bytes.map(byte => if byte is '.' | ' ' { byte } else { 'x' })
}

test "no two levels share a name" {
  expect Set.of(levels.map(level => level.name)).size == levels.size
}

import ./design { Dipped, Goal }
import ./frame { Frame }
import ./helpers { random_design, sketched }
import ./model { board_of }

test "each kind of verdict is put into words" {
  (picture, words) = each(
    ("333 333 333", "The dip already matches."),
    ("233 333 333", "The marked pool is dipped with 27 units, but its picture needs 26."),
    ("342 443 232", "Par 6."),
    ("243 444 222", "There's no match within 6 turns."),
  )
  expect verdict_on(sketched(picture)).words() == words
}

expect shortest_win(sketched("243 444 222").game(), 7)?.size == 7

test "each pool has to balance, even if the whole film does" {
  expect verdict_on(sketched("444 332 222", pools: "aaa aaa bbb"))
    == :unbalanced(Imbalance { patches: [0, 1, 2, 3, 4, 5], dipped: 18, needed: 20 })
}

test "patches that share a letter but don't touch are separate pools" {
  expect verdict_on(sketched("333 333 333", pools: "baa aaa aab", dip: "133 333 335")).words()
    == "The marked pool is dipped with 1 unit, but its picture needs 3."
}

test "a marked pool is a whole pool, with the model's totals" (frame: Frame, seed: Int) {
  design = random_design(frame, seed, 3)
  board = board_of(design)
  :unbalanced(pool) = verdict_on(design) else return
  expect pool.patches == board.pool_around(pool.patches[0])
  expect pool.dipped == pool.patches.sum(patch => board.cells[patch].units)
  expect pool.needed == pool.patches.sum(patch => board.cells[patch].goal)
  expect pool.dipped != pool.needed
}

test "the par of a balanced draft agrees with the model" (seed: Int, moves: [u8; 4]) {
  set_time_limit(5m)
  var design = random_design(:square3, seed, 1 + seed.floor_mod(2))
  design.dip = design.picture.map(goal => Dipped(goal))
  for move in moves {
    from = Int(move) % 9
    to = design.film().below(from, Frame.square3.shape.sides()[Int(move) / 9 % 4]) else continue
    if design.dip[from] == 1 { continue }
    design.dip[from] -= 1
    design.dip[to] += 1
  }

  board = board_of(design)
  match verdict_on(design) {
    :unbalanced(_) => expect false
    :already_matches => expect board.is_won()
    :out_of_reach => expect not board.can_win(6)
    :par(turns) => expect board.can_win(turns) and not board.can_win(turns - 1)
  }
}

import ./design { Goal }
import ./frame { Frame }
import ./helpers { random_design, sketched }
import ./model { board_of }
import ./puzzle { originals }

test "a dip is found for each of the 18 films' threads, picture and par, whatever the old dip" {
  set_time_limit(120s)
  puzzle = originals[each(0..originals.size)]
  blank = Design { ..puzzle.design, dip: Design(puzzle.design.frame).dip }
  found = find_dip(blank, puzzle.par) else panic("it has to find one")
  expect verdict_on(found) == :par(puzzle.par)
  expect found == Design { ..blank, dip: found.dip }
  expect find_dip(puzzle.design, puzzle.par) == found
}

test "a found dip has exactly that par in the model" (seed: Int, turns: u8) {
  set_time_limit(5m)
  par = Par(1 + Int(turns) % 4)
  design = random_design(each(Frame.square3, Frame.round7), seed, 2)
  board = board_of(find_dip(design, par) else return)
  expect board.can_win(par) and not board.can_win(par - 1)
}

test "going back a turn gives the position that it came from" (frame: Frame, seed: Int) {
  set_time_limit(120s)
  design = random_design(frame, seed, 2)
  before = design.dip.map(units => Int(units))
  for side in frame.shape.sides() {
    after = design.film().drained(side).patches.map(patch => Int(patch.thickness))
    expect positions_before(after, runs_toward(design, side)).has(before)
  }
}

test "there's no dip when no liquid can move" {
  expect find_dip(sketched("444 243 222", pools: "abc def ghi"), Par(each(1..=6))) is none
}

test "a search with too many ways back gives up" {
  set_time_limit(5m)
  expect find_dip(Design { ..Design(:square5), picture: List.filled(25, Goal(2)) }, 6) is none
}

// Why the search misses no win.
part of solver

proof fn played_from_the_front(start: Game, sides: [Side]) {
  require sides.size > 0
  claim played(start, sides)
    == if start.after(sides[0]) is some(next) { played(next, sides[1..]) } else { none }

  if sides.size > 1 { played_from_the_front(start, sides[..sides.size - 1]) }
}

// The two shapes of wand, their sides, and which way is downhill when each side is lowest.
import json { Json }

pub table Shape | side_count: Int {
  square        | 4
  round         | 6
}

// Sides are counted counterclockwise, from the one that's lowest when a wand is dipped. A square
// wand has only the first four.
pub table Side | letter: Str {
  a            | "A"
  b            | "B"
  c            | "C"
  d            | "D"
  e            | "E"
  f            | "F"
}

pub Side is Json

// Where a patch lies when side A is lowest. A round wand's patches are hexagons, and its rows are
// half a patch apart, so the patch straight below another is two rows down.
pub data Spot { column: Int, row: Int }

pub fn Shape.sides(self) -> List<Side> { Side.all.filter(side => @has_side(side)) }

pub fn Shape.has_side(self, side: Side) -> Bool { Int(side) < @side_count }

// The side that comes to the bottom when the wand is turned clockwise by some notches.
pub fn Shape.side_after(self, lowest: Side, notches: Int) -> Side {
  claim Int(result) < @side_count
  claim (Int(lowest) + notches - Int(result)) % @side_count == 0

  Side.all[(Int(lowest) + notches).floor_mod(@side_count)]
}

// The spot next to this one, in the direction of a side.
pub fn Shape.step(self, from: Spot, toward: Side) -> Spot {
  claim if Int(toward) < @side_count {
    (result.column - from.column, result.row - from.row) == down_turned(self, Int(toward))
  }

  (columns, rows) = offset(self, toward)
  Spot { column: from.column + columns, row: from.row + rows }
}

table offset(shape: Shape, toward: Side) -> (Int, Int) {
  :square | :a => (0, 1)
  :square | :b => (1, 0)
  :square | :c => (0, -1)
  :square | _  => (-1, 0)
  :round  | :a => (0, 2)
  :round  | :b => (1, 1)
  :round  | :c => (1, -1)
  :round  | :d => (0, -2)
  :round  | :e => (-1, -1)
  :round  | :f => (-1, 1)
}

// A step straight down, once it has been turned counterclockwise by some notches. This works out by
// geometry what `offset` lists: a notch is 90° on a square wand, and 60° on a round one.
spec fn down_turned(shape: Shape, notches: Int) -> (Int, Int) {
  if notches <= 0 {
    return (0, if shape == :square { 1 } else { 2 })
  }

  (across, down) = down_turned(shape, notches - 1)
  if shape == :square { (down, -across) } else { ((down + across) / 2, (down - 3 * across) / 2) }
}

// A wand has a side at each notch of one full circle, and no others.
pub proof fn sides_go_around_once(shape: Shape, side: Side) {
  claim down_turned(shape, shape.side_count) == down_turned(shape, 0)
  claim if side != :a and shape.has_side(side) {
    down_turned(shape, Int(side)) != down_turned(shape, 0)
  }
}

expect Shape.square.sides() == [:a, :b, :c, :d]
expect Shape.square.side_after(:a, -1) == :d
expect Shape.round.side_after(:e, 3) == :b

// The two shapes of wand, their sides, and which way is downhill when each side is lowest.

pub table Shape | side_count: Int {
  square        | 4
  round         | 6
}

// Sides are counted counterclockwise, from the one that's lowest when a wand is dipped. A square
// wand has only the first four.
pub table Side | letter: Str {
  a            | "A"
  b            | "B"
  c            | "C"
  d            | "D"
  e            | "E"
  f            | "F"
}

// Where a patch lies when side A is lowest. A round wand's patches are hexagons, and its rows are
// half a patch apart, so the patch straight below another is two rows down.
pub data Spot { column: Int, row: Int }

pub fn Shape.sides(self) -> List<Side> { Side.all.filter(side => @has_side(side)) }

pub fn Shape.has_side(self, side: Side) -> Bool { Int(side) < @side_count }

// The side that comes to the bottom when the wand is turned clockwise by some notches.
pub fn Shape.side_after(self, lowest: Side, notches: Int) -> Side {
  Side.all[(Int(lowest) + notches).floor_mod(@side_count)]
}

// The spot next to this one, in the direction of a side.
pub fn Shape.step(self, from: Spot, toward: Side) -> Spot {
  (columns, rows) = offset(self, toward)
  Spot { column: from.column + columns, row: from.row + rows }
}

table offset(shape: Shape, toward: Side) -> (Int, Int) {
  :square | :a => (0, 1)
  :square | :b => (1, 0)
  :square | :c => (0, -1)
  :square | _  => (-1, 0)
  :round  | :a => (0, 2)
  :round  | :b => (1, 1)
  :round  | :c => (1, -1)
  :round  | :d => (0, -2)
  :round  | :e => (-1, -1)
  :round  | :f => (-1, 1)
}

expect Shape.square.sides() == [:a, :b, :c, :d]
expect Shape.square.side_after(:a, -1) == :d
expect Shape.round.side_after(:e, 3) == :b

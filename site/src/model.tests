// A slow, plain model of the game, written from the rules in README.md. It shares nothing with the
// code but the levels' sketches: it moves each patch around the screen, and lets liquid fall.
import math { tau }
import ./design { Design }
import ./levels { Level }

// A patch, and where it is on the screen, in the units that `place_on` takes.
pub data Cell { x: F64, y: F64, pool: u8, units: Int, goal: Int }

pub data Board { sides: Int, pitch: F64, cells: List<Cell>, lowest: Int = 0, turns: Int = 0 }

pub fn Board.new(level: Level) -> Board {
  rows = level.pools.words().list()
  (starts, goals) = (level.start.words().list(), level.goals.words().list())
  (sides, width, across, down) = if level.shape == :round {
    (6, 2.0, (3.0).sqrt() / 2.0, 0.5)
  } else {
    (4, 1.84, 1.0, 1.0)
  }

  pitch = width / F64(rows[0].size)
  var cells = List<Cell>()
  for row, pools in rows {
    for column, pool in pools.bytes {
      if pool == '.' { continue }
      cells.push(Cell {
        x: F64(2 * column + 1 - pools.size) / 2.0 * across * pitch,
        y: F64(2 * row + 1 - rows.size) / 2.0 * down * pitch,
        pool,
        units: Int(starts[row][column] - '0'),
        goal: Int(goals[row][column] - '0'),
      })
    }
  }

  Board { sides, pitch, cells }
}

// A design's board, by way of the sketches that it would have as a level.
pub fn board_of(design: Design) -> Board {
  Board(Level {
    name: "",
    tip: "",
    shape: design.frame.shape,
    pools: sketch_of(design, patch => u8(design.pools[patch] + 'a')),
    start: sketch_of(design, patch => u8(design.dip[patch] + '0')),
    goals: sketch_of(design, patch => u8(design.picture[patch] + '0')),
    par: 0,
  })
}

fn sketch_of(design: Design, mark: fn(Int) -> u8) -> Text {
  var sketch = "", patch = 0
  for byte in design.frame.outline.bytes {
    sketch.push(if byte == 'x' { mark(patch) } else { byte })
    patch += Int(byte == 'x')
  }

  sketch
}

pub fn Board.are_neighbors(self, first: Int, second: Int) -> Bool {
  (a, b) = (@cells[first], @cells[second])
  (a.x - b.x).hypot(a.y - b.y).is_near(@pitch, 0.001)
}

// Each pair of neighbors that has a thread between them.
pub fn Board.threads(self) -> List<(Int, Int)> {
  var threads = List<(Int, Int)>()
  for first, cell in @cells {
    for second, other in @cells[..first] {
      if @are_neighbors(first, second) and cell.pool != other.pool { threads.push((first, second)) }
    }
  }

  threads
}

// The patches that can be reached from one without crossing a thread.
pub fn Board.pool_around(self, patch: Int) -> List<Int> {
  var reached: List<Int> = [patch]
  for _ in @cells {
    for other, cell in @cells {
      is_joined = cell.pool == @cells[patch].pool and reached.any(it => @are_neighbors(it, other))
      if is_joined and not reached.has(other) { reached.push(other) }
    }
  }

  reached.sorted()
}

pub fn Board.has_popped(self) -> Bool { @cells.any(cell => cell.units == 0) }

pub fn Board.matching(self) -> Int { @cells.count(cell => cell.units == cell.goal) }

pub fn Board.is_won(self) -> Bool { @matching() == @cells.size }

pub fn Board.is_over(self) -> Bool { @has_popped() or @is_won() }

// Sides are numbered from 0, which is A.
pub fn Board.allows(self, side: Int) -> Bool {
  not @is_over() and side != @lowest and side < @sides
}

pub fn Board.after(self, side: Int) -> Board {
  angle = tau * F64(side - @lowest) / F64(@sides)
  turned = @cells.map(cell => Cell {
    ..cell,
    x: cell.x * angle.cos() - cell.y * angle.sin(),
    y: cell.x * angle.sin() + cell.y * angle.cos(),
  })

  cells = turned.map(cell => Cell {
    ..cell,
    units: cell.units + turned.sum(other => @flow(other, cell) - @flow(cell, other)),
  })

  Board { ..self, cells, lowest: side, turns: @turns + 1 }
}

fn Board.flow(self, from: Cell, to: Cell) -> Int {
  is_just_under = to.x.is_near(from.x, 0.001) and to.y.is_near(from.y + @pitch, 0.001)
  if not is_just_under or from.pool != to.pool { return 0 }
  if from.units >= 4 { 2 } else { 1 }
}

// Tries every sequence of turns.
pub fn Board.can_win(self, turns: Int) -> Bool {
  if @is_won() { return true }
  for side in 0..@sides {
    if turns > 0 and @allows(side) and @after(side).can_win(turns - 1) { return true }
  }

  false
}

// One try at a level.
pub data Model {
  level: Level,
  board: Board,
  earlier: List<Board> = [],
  turns_spent: Int = 0,
  had_hint: Bool = false,
}

pub fn Model.new(level: Level) -> Model { Model { level, board: Board(level) } }

pub fn Model.turn(edit self, side: Int) {
  if not @board.allows(side) { return }
  @earlier.push(@board)
  @board = @board.after(side)
  @turns_spent += 1
}

pub fn Model.undo(edit self) {
  if @earlier.pop() is some(board) { @board = board }
}

pub fn Model.dip_again(edit self) {
  if @board.turns == 0 { return }
  @earlier.push(@board)
  @board = Board(@level)
}

pub fn Model.take_hint(edit self) {
  if not @board.is_over() { @had_hint = true }
}

pub fn Model.stars(self) -> Int { 3 - Int(@had_hint) - Int(@turns_spent > @level.par) }

// The fewest Undos, up to 6, that bring back a film with a match within 6 turns.
pub fn Model.undos_needed(self) -> Int? {
  boards = [@board] + @earlier.reversed()
  boards[..min(boards.size, 7)].find_where(board => board.can_win(6))
}

// A soap film, and how its liquid drains.
import ./shape { Shape, Side, Spot }

part slope

// Thickness is held in whole units.
pub type Thickness = Int where it >= 0

// Threads divide a film into pools, which are named by letters. A thread runs between any two
// neighbors whose pools differ.
pub data Patch { spot: Spot, pool: u8, thickness: Thickness }

pub data Film { shape: Shape, patches: List<Patch> }

// How many units a patch passes downhill, if nothing holds them back. Thick film drains faster.
pub table outflow(thickness: Thickness) -> Int {
  0     => 0
  1..=3 => 1
  else  => 2
}

pub fn Film.thicknesses(self) -> List<Thickness> { @patches.map(patch => patch.thickness) }

pub fn Film.is_burst(self) -> Bool { @patches.any(patch => patch.thickness == 0) }

// The patch that another drains into when a side is lowest. It's none if the wire or a thread is in
// the way.
pub fn Film.below(self, from: Int, lowest: Side) -> Int? {
  require 0 <= from < @patches.size
  claim if result is some(to) {
    0 <= to < @patches.size
      and to != from
      and drains_into(@shape, lowest, @patches[from], @patches[to])
  } else {
    every other in @patches { not drains_into(@shape, lowest, @patches[from], other) }
  }

  patch = @patches[from]
  downhill = @shape.step(patch.spot, lowest)
  @patches.find_where(other => other.spot == downhill and other.pool == patch.pool)
}

// The film after one turn's draining. All the patches pass their liquid at the same moment.
pub fn Film.drained(self, lowest: Side) -> Film {
  // The wand and its threads stay as they were.
  claim result.shape == @shape and result.patches.size == @patches.size
  claim every i in 0..@patches.size {
    result.patches[i].spot == @patches[i].spot and result.patches[i].pool == @patches[i].pool
  }

  // Each patch loses what it passes down, and gains what's passed to it.
  claim every i in 0..@patches.size {
    result.patches[i].thickness
      == @patches[i].thickness - lost(self, lowest, i) + gained(self, lowest, i, @patches.size)
  }

  // Draining never changes the total.
  claim total(result.patches) == total(@patches)

  // No liquid crosses a thread.
  claim every pool: u8 { pooled(result.patches, pool) == pooled(@patches, pool) }

  // No patch bursts without first being down to its last unit.
  claim every i in 0..@patches.size {
    if @patches[i].thickness > 1 { result.patches[i].thickness > 0 }
  }

  var patches = copy @patches
  for from, patch in @patches {
    invariant every i in 0..@patches.size {
      patches[i].thickness
        == @patches[i].thickness
          + gained(self, lowest, i, from)
          - (if i < from { lost(self, lowest, i) } else { 0 })
    }

    if @below(from, lowest) is some(to) {
      amount = outflow(patch.thickness)
      patches[from].thickness -= amount
      patches[to].thickness += amount
    }
  }

  Film { shape: @shape, patches }
}

// A film really does drain. Wherever liquid has a way down, the top of that run gets thinner and
// its bottom gets thicker.
pub proof fn liquid_runs_downhill(film: Film, lowest: Side, upper: Int, lower: Int) {
  require 0 <= upper < film.patches.size, film.patches[upper].thickness > 0
  require film.below(upper, lowest) == lower

  spec after = film.drained(lowest).patches
  spec is_top = every other in 0..film.patches.size { film.below(other, lowest) != upper }
  spec is_bottom = film.below(lower, lowest) is none
  claim if is_top { after[upper].thickness < film.patches[upper].thickness }
  claim if is_bottom { after[lower].thickness > film.patches[lower].thickness }
}

spec fn drains_into(shape: Shape, lowest: Side, upper: Patch, lower: Patch) -> Bool {
  lower.pool == upper.pool and lower.spot == shape.step(upper.spot, lowest)
}

// The amounts are written out here, so that a slip in `outflow` can't change the claims too.
spec fn lost(film: Film, lowest: Side, index: Int) -> Int {
  require 0 <= index < film.patches.size

  thickness = film.patches[index].thickness
  if film.below(index, lowest) is none { return 0 }
  if thickness >= 4 { 2 } else { min(thickness, 1) }
}

// What a patch gains from the first `count` patches.
spec fn gained(film: Film, lowest: Side, index: Int, count: Int) -> Int {
  require 0 <= count <= film.patches.size
  claim result >= 0

  if count == 0 { return 0 }
  from = count - 1
  passed = if film.below(from, lowest) == index { lost(film, lowest, from) } else { 0 }
  gained(film, lowest, index, from) + passed
}

pub spec fn total(patches: [Patch]) -> Int { patches.sum(patch => patch.thickness) }

pub spec fn pooled(patches: [Patch], pool: u8) -> Int {
  patches.sum(patch => if patch.pool == pool { patch.thickness } else { 0 })
}

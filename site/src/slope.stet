// Draining for a search, which works out once where each patch drains.
part of film

// The patch below each patch, when a side is lowest.
pub fn Film.slope(self, lowest: Side) -> List<Int?> {
  claim has_slope(self, lowest, result) and is_slope(result, @patches.size)

  List.filled_by(@patches.size, from => @below(from, lowest))
}

// The same draining, on a film's thicknesses alone, which is far quicker for a search.
pub fn drain(units: [Thickness], slope: [Int?]) -> List<Thickness> {
  proved require is_slope(slope, units.size)
  claim drains_to(units, slope, result)

  var after: List<Thickness> = units
  for from, below in slope {
    invariant every i in 0..units.size {
      after[i]
        == units[i]
          + inflow(units, slope, i, from)
          - (if i < from and slope[i] is not none { outflow(units[i]) } else { 0 })
    }

    to = below else continue
    amount = outflow(units[from])
    after[from] -= amount
    after[to] += amount
  }

  after
}

pub proof fn drains_alike(
  film: Film,
  lowest: Side,
  drained: Film,
  units: [Thickness],
  slope: [Int?],
  after: [Thickness],
) {
  require film.drained(lowest) returns _, film.drained(lowest) == drained
  require has_units(film, units), has_slope(film, lowest, slope), drains_to(units, slope, after)
  claim has_units(drained, after)
}

pub proof fn threads_fix_the_slope(film: Film, other: Film, lowest: Side, slope: [Int?]) {
  require other.shape == film.shape and other.patches.size == film.patches.size
  require every i, patch in film.patches {
    other.patches[i].spot == patch.spot and other.patches[i].pool == patch.pool
  }

  require has_slope(film, lowest, slope)
  claim has_slope(other, lowest, slope)
}

pub spec fn is_slope(slope: [Int?], patch_count: Int) -> Bool {
  slope.size == patch_count and every below in slope {
    if below is some(to) { 0 <= to < patch_count }
  }
}

pub spec fn has_units(film: Film, units: [Thickness]) -> Bool {
  units.size == film.patches.size and every i, patch in film.patches { units[i] == patch.thickness }
}

pub spec fn has_slope(film: Film, lowest: Side, slope: [Int?]) -> Bool {
  slope.size == film.patches.size and every from, to in slope { to == film.below(from, lowest) }
}

pub spec fn drains_to(units: [Thickness], slope: [Int?], after: [Thickness]) -> Bool {
  slope.size == units.size and after.size == units.size and every i in 0..units.size {
    after[i]
      == units[i]
        + inflow(units, slope, i, units.size)
        - (if slope[i] is not none { outflow(units[i]) } else { 0 })
  }
}

// What a patch gains from the first `count` patches.
spec fn inflow(units: [Thickness], slope: [Int?], index: Int, count: Int) -> Int {
  require 0 <= count <= units.size, slope.size == units.size
  claim result >= 0

  if count == 0 { return 0 }
  from = count - 1
  inflow(units, slope, index, from) + (if slope[from] == index { outflow(units[from]) } else { 0 })
}

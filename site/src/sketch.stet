// Reads the notation in which levels and tests write out a film. A sketch gives the rows from the
// top, with spaces between them, and has a dot wherever there's no patch.
import ./film { Film, Patch, Thickness }
import ./shape { Shape, Spot }

// `pools` has a letter for each patch, and `thicknesses` has a digit.
pub fn read_film(shape: Shape, pools: Str, thicknesses: Str) -> Film {
  units = read_thicknesses(thicknesses)
  var patches = List<Patch>()
  for row, line in pools.words().list() {
    for column, pool in line.bytes {
      if pool == '.' { continue }
      patches.push(Patch { spot: Spot { column, row }, pool, thickness: units[patches.size] })
    }
  }

  Film { shape, patches }
}

pub fn read_thicknesses(sketch: Str) -> List<Thickness> {
  sketch.bytes.filter(byte => byte.is_digit()).map(digit => Thickness(Int(digit - '0')))
}

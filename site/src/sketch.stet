// Reads the notation in which levels and tests write out a film. A sketch gives the rows from the
// top, with spaces between them, and has a dot wherever there's no patch.
import ./film { Film, Patch, Thickness }
import ./shape { Shape, Spot }

// `pools` has a letter for each patch, and `thicknesses` has a digit.
pub fn read_film(shape: Shape, pools: Str, thicknesses: Str) -> Film {
  (spots, units) = (read_spots(pools), read_thicknesses(thicknesses))
  letters = pools.bytes.filter(byte => byte is not '.' | ' ')
  patches =
    List.filled_by(spots.size, i => Patch { spot: spots[i], pool: letters[i], thickness: units[i] })
  Film { shape, patches }
}

pub fn read_spots(sketch: Str) -> List<Spot> {
  var spots = List<Spot>()
  for row, line in sketch.words().list() {
    for column, mark in line.bytes {
      if mark != '.' { spots.push(Spot { column, row }) }
    }
  }

  spots
}

pub fn read_thicknesses(sketch: Str) -> List<Thickness> {
  sketch.bytes.filter(byte => byte.is_digit()).map(digit => Thickness(Int(digit - '0')))
}

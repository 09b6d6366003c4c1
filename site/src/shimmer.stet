// Turns the patches' thicknesses into the pixels of a swirling film. Thickness blends between the
// patches of a pool, and changes sharply at a thread.
import math { tau }
import ./film { Film }
import ./layout { Layout }
import ./point { Point }
import ./spectrum { color_at }

// The picture is this many pixels across, and spans the layout from -1 to 1.
pub const resolution = 224

// Larger values give narrower fringes between patches.
const sharpness = 7.0

// Sines and colors are looked up, since every pixel needs them in every frame.
const sine_steps = 1024
const sines = List.filled_by(sine_steps, step => (F64(step) * tau / F64(sine_steps)).sin())
const shades_per_unit = 128.0
const shades = List.filled_by(1024, shade => shade_at(F64(shade) / shades_per_unit))

data Shade { red: u8, green: u8, blue: u8 }

// How much of a pixel's thickness comes from one patch.
data Share { pixel: Int, patch: Int, weight: F64 }

// How a pixel swirls. It borrows the thickness of a pixel up to `sway` away along each axis.
data Eddy { sway: F64, phase_x: Int, phase_y: Int, phase_ripple: Int }

// All that can be worked out once for a wand.
pub type Shimmer { shares: List<Share>, eddies: List<Eddy> }

pub fn Shimmer.new(film: Film, layout: Layout) -> Shimmer {
  var shimmer = Shimmer { shares: [], eddies: [] }
  for row in 0..resolution {
    for column in 0..resolution {
      shimmer.add_pixel(Point { x: coordinate(column), y: coordinate(row) }, film, layout)
    }
  }

  shimmer
}

fn coordinate(pixel: Int) -> F64 { (F64(pixel) + 0.5) * 2.0 / F64(resolution) - 1.0 }

fn Shimmer.add_pixel(edit self, point: Point, film: Film, layout: Layout) {
  own = layout.nearest_patch(point)
  own_distance = point.distance_to(layout.centers[own]) / layout.pitch
  first_share = @shares.size
  var total_weight = 0.0, clearance = 0.17
  for patch, center in layout.centers {
    distance = point.distance_to(center) / layout.pitch
    falloff = sharpness * (distance * distance - own_distance * own_distance)
    if film.patches[patch].pool != film.patches[own].pool {
      clearance = min(clearance, (distance - own_distance) / 2.0)
    } else if falloff < 5.0 {
      weight = (-falloff).exp()
      @shares.push(Share { pixel: @eddies.size, patch, weight })
      total_weight += weight
    }
  }

  for index in first_share..@shares.size { @shares[index].weight /= total_weight }

  // The sway stays a pixel short of the nearest thread, so that no color seems to leak across it.
  sway = clearance * layout.pitch * F64(resolution) / 6.0
  @eddies.push(eddy_at(point, max(sway - 1.0, 0.0)))
}

// Sines of sines give the curls of marbled paper. The numbers were chosen by eye.
fn eddy_at(point: Point, sway: F64) -> Eddy {
  x = point.x + 0.3 * (3.7 * point.y + 1.0).sin()
  y = point.y + 0.3 * (4.3 * x + 2.0).sin()
  curl = x + 0.22 * (6.1 * y).sin()
  Eddy {
    sway,
    phase_x: phase(7.0 * y + 2.0 * x),
    phase_y: phase(6.0 * x - 3.0 * y),
    phase_ripple: phase(15.0 * curl + 5.0 * y),
  }
}

fn phase(angle: F64) -> Int {
  (angle.floor_mod(tau) / tau * F64(sine_steps)).to_int_clamped(0, sine_steps - 1)
}

fn sine(steps: Int) -> F64 { sines[steps % sine_steps] }

fn shade_at(thickness: F64) -> Shade {
  color = color_at(thickness)
  Shade { red: byte(color.red), green: byte(color.green), blue: byte(color.blue) }
}

fn byte(level: F64) -> u8 { u8(level.round().to_int_clamped(0, 255)) }

// The film at a moment, as red, green, blue and alpha bytes.
pub fn Shimmer.pixels(self, thicknesses: [F64], seconds: F64) -> List<u8> {
  var field = List.filled(@eddies.size, 0.0)
  for share in @shares {
    field[share.pixel] += share.weight * thicknesses[share.patch]
  }

  (drift_x, drift_y, drift_ripple) = (phase(seconds * 0.7), phase(-seconds * 0.55), phase(seconds))
  var bytes = List.filled(@eddies.size * 4, u8(255))
  for pixel, eddy in @eddies {
    x = F64(pixel % resolution) + eddy.sway * sine(eddy.phase_x + drift_x)
    y = F64(pixel / resolution) + eddy.sway * sine(eddy.phase_y + drift_y)
    ripple = sine(eddy.phase_ripple + drift_ripple) * (0.1 + 0.05 * sine(eddy.phase_y + drift_x))
    thickness = sample(field, x, y) + ripple
    shade = shades[(thickness * shades_per_unit).to_int_clamped(0, shades.size - 1)]
    bytes[pixel * 4] = shade.red
    bytes[pixel * 4 + 1] = shade.green
    bytes[pixel * 4 + 2] = shade.blue
  }

  bytes
}

// Blends the four pixels around a point.
fn sample(field: [F64], x: F64, y: F64) -> F64 {
  column = x.to_int_clamped(0, resolution - 2)
  row = y.to_int_clamped(0, resolution - 2)
  above = row * resolution + column
  below = above + resolution
  upper = field[above] + (field[above + 1] - field[above]) * (x - F64(column))
  lower = field[below] + (field[below + 1] - field[below]) * (x - F64(column))
  upper + (lower - upper) * (y - F64(row))
}

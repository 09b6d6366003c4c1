// Paints what's written on the film. It all stays upright as the wand turns.
import browser
import ./brush { disc, stroke, write }
import ./film { Thickness }
import ./layout { Layout }
import ./point { Point }
import ./spectrum { band_of }

const alarm_color = "#ff9a9a"

// Each color carries its number. `size` is a share of a patch's width.
pub fn paint_numbers(
  pen: CanvasRenderingContext2D,
  layout: Layout,
  angle: F64,
  thicknesses: [F64],
  size: F64,
) {
  for patch, center in layout.centers {
    units = thicknesses[patch].round().to_int_clamped()
    write(pen, "{units}", center.turned(angle), layout.pitch * size, band_of(units).ink)
  }
}

// A patch that doesn't match yet wears a small chip of the color that it needs.
pub fn paint_chips(
  pen: CanvasRenderingContext2D,
  layout: Layout,
  angle: F64,
  thicknesses: [F64],
  target: [Thickness],
) {
  for patch, center in layout.centers {
    if thicknesses[patch].round() == F64(target[patch]) { continue }
    band = band_of(target[patch])
    place = center.turned(angle).plus(Point { x: 0.24, y: 0.22 }.times(layout.pitch))
    radius = 0.025 + layout.pitch * 0.065
    disc(pen, place, radius, band.fill)
    stroke(pen, "#ffffff", 0.008)
    write(pen, band.units, place, radius * 1.4, band.ink)
  }
}

pub fn paint_zero(pen: CanvasRenderingContext2D, center: Point, pitch: F64) {
  disc(pen, center, pitch * 0.26, "#0d0b18")
  stroke(pen, alarm_color, 0.014)
  write(pen, "0", center, pitch * 0.34, alarm_color)
}

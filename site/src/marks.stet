// Paints what's written on the film. It all stays upright as the wand turns.
import browser
import ./brush { write }
import ./layout { Layout }
import ./spectrum { band_of }

// Each color carries its number. `size` is a share of a patch's width.
pub fn paint_numbers(
  pen: CanvasRenderingContext2D,
  layout: Layout,
  angle: F64,
  thicknesses: [F64],
  size: F64,
) {
  for patch, center in layout.centers {
    units = thicknesses[patch].round().to_int_clamped()
    write(pen, "{units}", center.turned(angle), layout.pitch * size, band_of(units).ink)
  }
}

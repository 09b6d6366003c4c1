// Paints what a turn would do, before it's taken.
import browser
import math { tau }
import ./brush { stroke, trace_line, write }
import ./film { Film, outflow }
import ./layout { Layout, direction_of }
import ./marks { paint_zero }
import ./point { Point }
import ./shape { Side }
import ./spectrum { Band, band_of }

pub fn paint_preview(
  pen: CanvasRenderingContext2D,
  layout: Layout,
  angle: F64,
  film: Film,
  lowest: Side,
) {
  drained = film.drained(lowest)
  downhill = direction_of(film.shape, lowest).turned(angle).times(layout.pitch)
  for index, patch in film.patches {
    center = layout.centers[index].turned(angle)
    paint_change(pen, center, layout.pitch, patch.thickness, drained.patches[index].thickness)
    if film.below(index, lowest) is not none {
      paint_arrows(pen, center.plus(downhill.times(0.5)), downhill, outflow(patch.thickness))
    }
  }
}

fn paint_change(pen: CanvasRenderingContext2D, center: Point, pitch: F64, before: Int, after: Int) {
  if after == 0 {
    paint_zero(pen, center, pitch)
  } else {
    text = if after == before { "{before}" } else { "{before}→{after}" }

    // This sits a little high, to clear the patch's chip.
    middle = center.plus(Point { y: -0.05 * pitch })
    if band_of(before) == :black and after != before { paint_backing(pen, middle, pitch) }
    write(pen, text, middle, pitch * 0.25, band_of(before).ink)
  }
}

// Beside a thick patch, a black one's pale fringe comes in far enough to run into wide white text.
fn paint_backing(pen: CanvasRenderingContext2D, middle: Point, pitch: F64) {
  half = Point { x: 0.2 * pitch }
  trace_line(pen, [middle.minus(half), middle.plus(half)])
  stroke(pen, Band.black.fill, 0.28 * pitch)
}

// There's an arrowhead for each unit that would cross the seam.
fn paint_arrows(pen: CanvasRenderingContext2D, seam: Point, downhill: Point, units: Int) {
  barb = downhill.times(-0.11)
  for unit in 0..units {
    tip = seam.plus(downhill.times(0.04 * F64(units) - 0.1 * F64(unit)))
    trace_line(pen, [tip.plus(barb.turned(tau / 8.0)), tip, tip.plus(barb.turned(-tau / 8.0))])
    stroke(pen, "#1b1026", downhill.length() * 0.06)
    stroke(pen, "#ffffff", downhill.length() * 0.035)
  }
}

// Paints a wand: its film, threads, wire, handle and beads.
import browser
import ./brush { disc, stroke, trace_circle, write }
import ./film { Film }
import ./layout { Layout, Segment, bead_of, notch, reach }
import ./point { Point }
import ./shape { Shape, Side }
import ./shimmer { Shimmer, resolution }

const corner_radius = 0.16

pub data Wand { layout: Layout, shimmer: Shimmer }

pub fn Wand.new(film: Film) -> Wand {
  layout = Layout(film)
  Wand { shimmer: Shimmer(film, layout), layout }
}

// The small canvas on which a film is shaded, before it's stretched over the wand. A reset of the
// browser's graphics wipes it, so put the shading on it for each frame.
pub fn new_sheet() -> OffscreenCanvasRenderingContext2D {
  OffscreenCanvas(resolution, resolution).get_context("2d")
    else panic("a new canvas has a 2D context")
}

pub fn Wand.shading(self, thicknesses: [F64], seconds: F64) -> ImageData {
  ImageData(Uint8ClampedArray(@shimmer.pixels(thicknesses, seconds)), resolution)
}

pub fn Wand.paint_film(self, pen: CanvasRenderingContext2D, sheet: OffscreenCanvas, angle: F64) {
  pen.save()
  pen.rotate(angle)
  trace_wire(pen, @layout.shape)
  pen.clip()
  pen.draw_image(sheet, -1, -1, 2, 2)
  trace_segments(pen, @layout.seams)
  stroke(pen, "#ffffff45", 0.005)
  pen.rotate(-angle)
  paint_gloss(pen)
  pen.restore()
}

// The light comes from the room, so the gloss stays still as the wand turns.
fn paint_gloss(pen: CanvasRenderingContext2D) {
  gloss = pen.create_radial_gradient(0.5, 0.7, 0, 0.5, 0.7, 2.2)
  gloss.add_color_stop(0.55, "#ffffff00")
  gloss.add_color_stop(0.72, "#ffffff2c")
  gloss.add_color_stop(0.73, "#ffffff06")
  gloss.add_color_stop(0.77, "#ffffff20")
  gloss.add_color_stop(0.78, "#ffffff00")
  pen.fill_style = gloss
  pen.fill_rect(-1.4, -1.4, 2.8, 2.8)
}

// Everything that's left when the film has gone.
pub fn Wand.paint_frame(self, pen: CanvasRenderingContext2D, angle: F64) {
  pen.save()
  pen.rotate(angle)
  trace_segments(pen, @layout.threads)
  stroke(pen, "#1b1026", 0.04)
  stroke(pen, "#fff8ea", 0.02)
  trace_wire(pen, @layout.shape)
  stroke_as_wire(pen, 0.062)
  pen.restore()
}

// Two strands twisted together, which leave the frame between two of its sides.
pub fn Wand.paint_handle(self, pen: CanvasRenderingContext2D, angle: F64) {
  shape = @layout.shape
  start = if shape == :round {
    reach(shape)
  } else {
    (reach(shape) - corner_radius) * (2.0).sqrt() + corner_radius
  }

  pen.save()
  pen.rotate(angle - notch(shape) / 2.0)
  for twist in 0..28 {
    y = start + F64(twist) * 0.075
    pen.begin_path()
    pen.move_to(-0.018, y)
    pen.bezier_curve_to(-0.018, y + 0.05, 0.018, y + 0.06, 0.018, y + 0.11)
    stroke_as_wire(pen, 0.05)
  }

  pen.restore()
}

pub fn Wand.paint_beads(self, pen: CanvasRenderingContext2D, angle: F64, lowest: Side) {
  for side in @layout.shape.sides() {
    center = bead_of(@layout.shape, side).turned(angle)
    (fill, ink) = if side == lowest { ("#f4f0ff", "#1b1026") } else { ("#2a2547", "#f4f0ff") }
    disc(pen, center, 0.085, fill)
    stroke(pen, "#a9a6c4", 0.012)
    write(pen, side.letter, center, 0.1, ink)
  }
}

fn trace_wire(pen: CanvasRenderingContext2D, shape: Shape) {
  half = reach(shape)
  if shape == :round {
    trace_circle(pen, Point {}, half)
  } else {
    pen.begin_path()
    pen.round_rect(-half, -half, 2.0 * half, 2.0 * half, corner_radius)
  }
}

fn trace_segments(pen: CanvasRenderingContext2D, segments: [Segment]) {
  pen.begin_path()
  for segment in segments {
    pen.move_to(segment.from.x, segment.from.y)
    pen.line_to(segment.to.x, segment.to.y)
  }
}

fn stroke_as_wire(pen: CanvasRenderingContext2D, width: F64) {
  stroke(pen, "#23203a", width)
  stroke(pen, "#77759a", width * 0.78)
  stroke(pen, "#b9b8d4", width * 0.48)
  stroke(pen, "#f6f5ff", width * 0.16)
}

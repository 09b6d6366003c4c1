// Puts one frame of the large canvas together, from back to front.
import browser
import ./brush { begin_picture }
import ./effects { clip_hole, paint_bubbles, paint_spray }
import ./hand
import ./marks { paint_chips, paint_numbers, paint_zero }
import ./motion
import ./play
import ./point { Point }
import ./preview { paint_preview }
import ./shape { Side }
import ./spectrum { band_of }

pub fn paint_scene(pen: CanvasRenderingContext2D, sheet: OffscreenCanvas) {
  begin_picture(pen)
  match (play.game.outcome(), motion.pose.seconds_since_end) {
    (:burst, some(seconds)) => {
      paint_bursting_film(pen, sheet, seconds)
      paint_wirework(pen)
    }
    (:matched, some(seconds)) => {
      paint_film(pen, sheet)
      paint_wirework(pen)
      paint_bubbles(pen, seconds)
    }
    else => {
      paint_film(pen, sheet)
      paint_wirework(pen)
      paint_chips(pen, play.wand.layout, motion.pose.angle, thicknesses_in_view(), play.game.target)
    }
  }
}

// A preview waits until the last turn has drained.
fn side_in_preview() -> Side? {
  if motion.pose.has_drained(play.game) { hand.previewed } else { none }
}

// In a preview, the chips mark the patches that would be wrong after the turn.
fn thicknesses_in_view() -> List<F64> {
  side = side_in_preview() else return motion.pose.thicknesses
  play.game.film.drained(side).patches.map(patch => F64(patch.thickness))
}

fn paint_film(pen: CanvasRenderingContext2D, sheet: OffscreenCanvas) {
  play.wand.paint_film(pen, sheet, motion.pose.angle)
  if side_in_preview() is some(side) {
    paint_preview(pen, play.wand.layout, motion.pose.angle, play.game.film, side)
  } else {
    paint_numbers(pen, play.wand.layout, motion.pose.angle, motion.pose.thicknesses, 0.34)
  }
}

fn paint_wirework(pen: CanvasRenderingContext2D) {
  play.wand.paint_handle(pen, motion.pose.angle)
  play.wand.paint_frame(pen, motion.pose.angle)
  play.wand.paint_beads(pen, motion.pose.angle, hand.previewed else play.game.lowest)
}

// The film tears open at its first empty patch, and a zero is left wherever one ran out.
fn paint_bursting_film(pen: CanvasRenderingContext2D, sheet: OffscreenCanvas, seconds: F64) {
  patches = play.game.film.patches
  first_empty =
    patches.find_where(patch => patch.thickness == 0) else panic("a burst film has an empty patch")
  pen.save()
  clip_hole(pen, center_of(first_empty), seconds)
  paint_film(pen, sheet)
  pen.restore()

  colors =
    List.filled_by(patches.size, index => (center_of(index), band_of(patches[index].thickness)))
  paint_spray(pen, center_of(first_empty), colors, seconds)
  for index, patch in patches {
    if patch.thickness == 0 { paint_zero(pen, center_of(index), play.wand.layout.pitch) }
  }
}

fn center_of(patch: Int) -> Point { play.wand.layout.centers[patch].turned(motion.pose.angle) }

// The large canvas, where the player's wand is.
import browser
import ./brush { begin_picture }
import ./marks { paint_chips, paint_numbers }
import ./play
import ./wand { new_sheet }
import ./words { columns_in_words }

pub view Stage() {
  live columns = columns_in_words(play.wand.layout, play.game.lowest, play.game.film.thicknesses())

  <canvas
    id="film"
    role="img"
    aria-label="The film, with side {play.game.lowest.letter} lowest. Its columns are {@columns}."
    on.mount={await animate(element)}
  ></canvas>
}

fn animate(canvas: HTMLCanvasElement) {
  pen = canvas.get_context("2d") else return
  sheet = new_sheet()
  loop {
    _ = await Window.next_frame()
    play.wand.shade(sheet, play.pose.thicknesses, play.pose.seconds)
    paint(pen, sheet.canvas)
  }
}

fn paint(pen: CanvasRenderingContext2D, sheet: OffscreenCanvas) {
  angle = play.pose.angle
  begin_picture(pen)
  play.wand.paint_film(pen, sheet, angle)
  paint_numbers(pen, play.wand.layout, angle, play.pose.thicknesses, 0.36)
  play.wand.paint_handle(pen, angle)
  play.wand.paint_frame(pen, angle)
  paint_chips(pen, play.wand.layout, angle, play.pose.thicknesses, play.game.target)
  play.wand.paint_beads(pen, angle, play.game.lowest)
}

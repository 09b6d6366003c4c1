// The large canvas, where the player's wand is.
import browser
import ./brush { begin_picture }
import ./layout { angle_for }
import ./marks { paint_numbers }
import ./play
import ./wand { new_sheet }
import ./words { columns_in_words }

// This leaves room for a square wand's corners as it turns.
const span = 2.56

pub view Stage() {
  live columns = columns_in_words(play.wand.layout, play.game.lowest, play.game.film.thicknesses())

  <canvas
    id="film"
    role="img"
    aria-label="The film, with side {play.game.lowest.letter} lowest. Its columns are {@columns}."
    on.mount={await animate(element)}
  ></canvas>
}

fn animate(canvas: HTMLCanvasElement) {
  pen = canvas.get_context("2d") else return
  sheet = new_sheet()
  loop {
    now = await Window.next_frame()
    thicknesses = play.game.film.patches.map(patch => F64(patch.thickness))
    angle = angle_for(play.level.shape, play.game.lowest)
    begin_picture(pen, span)
    play.wand.shade(sheet, thicknesses, now / 1000.0)
    play.wand.paint_film(pen, sheet.canvas, angle)
    play.wand.paint_handle(pen, angle)
    play.wand.paint_frame(pen, angle)
    play.wand.paint_beads(pen, angle, play.game.lowest)
    paint_numbers(pen, play.wand.layout, angle, thicknesses, 0.36)
  }
}

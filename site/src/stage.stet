// The large canvas, where the player's wand is.
import browser
import ./play
import ./scene { paint_scene }
import ./wand { new_sheet }
import ./words { columns_in_words }

pub view Stage() {
  live columns = columns_in_words(play.wand.layout, play.game.lowest, play.game.film.thicknesses())

  <canvas
    id="film"
    role="img"
    aria-label="The film, with side {play.game.lowest.letter} lowest. Its columns are {@columns}."
    on.mount={await animate(element)}
  ></canvas>
}

fn animate(canvas: HTMLCanvasElement) {
  pen = canvas.get_context("2d") else return
  sheet = new_sheet()
  loop {
    _ = await Window.next_frame()
    play.wand.shade(sheet, play.pose.thicknesses, play.pose.seconds)
    paint_scene(pen, sheet.canvas)
  }
}

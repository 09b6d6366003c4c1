// The picture to match. It turns with the wand, so the two can always be compared at a glance.
import browser
import ./brush { begin_picture }
import ./marks { paint_numbers }
import ./motion
import ./play
import ./wand { new_sheet }
import ./words { columns_in_words }

pub view Target() {
  live columns = columns_in_words(play.wand.layout, play.game.lowest, play.game.target)

  <figure class="target">
    <figcaption>"Match this"</figcaption>
    <canvas
      id="target"
      key={play.puzzle.id}
      role="img"
      aria-label="The target. Its columns are {@columns}."
      on.mount={await follow_the_wand(element)}
    ></canvas>
  </figure>
}

fn follow_the_wand(canvas: HTMLCanvasElement) {
  pen = canvas.get_context("2d") else return
  (wand, thicknesses) = (play.wand, play.game.target.map(units => F64(units)))
  (sheet, shading) = (new_sheet(), wand.shading(thicknesses, 0.0))
  loop {
    angle = motion.pose.angle
    sheet.put_image_data(shading, 0, 0)
    begin_picture(pen)
    wand.paint_film(pen, sheet.canvas, angle)
    paint_numbers(pen, wand.layout, angle, thicknesses, 0.44)
    wand.paint_frame(pen, angle)
    _ = await Window.next_frame()
  }
}

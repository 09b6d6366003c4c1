// The large canvas, where the player's wand is.
import browser
import ./brush { unit_size }
import ./double_press { comes_through_dialog }
import ./hand
import ./motion
import ./moves
import ./play
import ./point { Point }
import ./scene { paint_scene }
import ./wand { new_sheet }
import ./words { columns_in_words }

pub view Stage() {
  live columns = columns_in_words(play.wand.layout, play.game.lowest, play.game.film.thicknesses())

  <canvas
    id="film"
    role="img"
    aria-label="The film, with side {play.game.lowest.letter} lowest. Its columns are {@columns}."
    on.pointerdown={grab(event)}
    on.pointermove={hand.drag(event.id, point_of(event))}
    on.pointerup={release(event)}
    on.pointercancel={hand.let_go()}
    on.mount={await animate(element)}
  ></canvas>
}

fn grab(event: PointerEvent) {
  if event.button == 0 and not comes_through_dialog(event) {
    hand.grab(event.id, point_of(event), motion.pose.angle)
  }
}

fn release(event: PointerEvent) {
  gesture = hand.release(event.id) else return
  match gesture {
    :drag(side) => moves.turn(side)
    :tap(side) => moves.turn_by_click(side, event)
  }
}

// A release is never reported if it comes while a menu or another window has the pointer.
task let_go_when_interrupted {
  loop {
    await Window.wait_for(["blur", "contextmenu"])
    hand.let_go()
  }
}

fn point_of(event: PointerEvent) -> Point {
  from_middle = Point { x: event.x - event.width / 2.0, y: event.y - event.height / 2.0 }
  from_middle.times(1.0 / unit_size(event.width, event.height))
}

fn animate(canvas: HTMLCanvasElement) {
  pen = canvas.get_context("2d") else return
  sheet = new_sheet()
  loop {
    _ = await Window.next_frame()
    sheet.put_image_data(play.wand.shading(motion.pose.thicknesses, motion.pose.seconds), 0, 0)
    paint_scene(pen, sheet.canvas)
  }
}

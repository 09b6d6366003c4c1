// Keeps what's done while a dialog is open from turning the wand behind it.
import ./double_press { note_press_on_dialog }
import ./hand

pub helper wand_guard(is_open: Bool) {
  // A hand that was on the wand would otherwise turn it out of sight, as it let go.
  task put_the_wand_down {
    run while is_open

    hand.let_go()
  }

  // Each dialog passes on its own presses. A handler around all of them would miss a press that
  // closes one from outside.
  pub fn note_press(event: PointerEvent) { note_press_on_dialog(event) }
}

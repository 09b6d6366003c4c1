// Keeps the second half of a double click or tap from turning the wand. Stet guards a button that
// has just appeared under the pointer, but not a canvas, or a button that was there all along.

const double_press_ms = 500.0

// A player may really mean two quick turns on neighboring buttons or beads, so this is tight.
const same_turn_pixels = 20.0

// Hardly anyone means to press a dialog and at once the wand just there, so this can allow for a
// hand that strays further.
const through_dialog_pixels = 40.0

// The latest clicks and taps that took a turn.
var turning_clicks: List<PointerEvent> = []

var last_press_on_dialog: PointerEvent? = none

// A turn brings another side's button or bead under the pointer, for a double click to turn too.
pub fn repeats_a_turn(click: PointerEvent) -> Bool {
  @turning_clicks.any(earlier => is_double_press(earlier, click, same_turn_pixels))
}

pub fn note_turning_click(click: PointerEvent) {
  @turning_clicks.retain(earlier => is_soon_after(earlier, click))
  @turning_clicks.push(click)
}

// The first half of a double click may have closed a dialog, and uncovered the wand.
pub fn comes_through_dialog(press: PointerEvent) -> Bool {
  @last_press_on_dialog is some(first) and is_double_press(first, press, through_dialog_pixels)
}

pub fn note_press_on_dialog(press: PointerEvent) { @last_press_on_dialog = press }

fn is_soon_after(first: PointerEvent, second: PointerEvent) -> Bool {
  second.time_stamp - first.time_stamp <= double_press_ms
}

fn is_double_press(first: PointerEvent, second: PointerEvent, within_pixels: F64) -> Bool {
  distance = (second.client_x - first.client_x).hypot(second.client_y - first.client_y)
  is_soon_after(first, second) and distance <= within_pixels
}

expect [(500.0, 16.0), (501.0, 16.0), (500.0, 17.0)].map(((time_stamp, client_y)) => {
  is_double_press(PointerEvent {}, PointerEvent { time_stamp, client_x: 12.0, client_y }, 20.0)
}) == [true, false, false]

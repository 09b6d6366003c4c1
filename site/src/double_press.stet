// Tells the second half of a double click or tap from a press of its own.

const double_press_ms = 500.0

pub fn is_soon_after(first: PointerEvent, second: PointerEvent) -> Bool {
  second.time_stamp - first.time_stamp <= double_press_ms
}

pub fn is_double_press(first: PointerEvent, second: PointerEvent, within_pixels: F64) -> Bool {
  distance = (second.client_x - first.client_x).hypot(second.client_y - first.client_y)
  is_soon_after(first, second) and distance <= within_pixels
}

expect [(500.0, 16.0), (501.0, 16.0), (500.0, 17.0)].map(((time_stamp, client_y)) => {
  is_double_press(PointerEvent {}, PointerEvent { time_stamp, client_x: 12.0, client_y }, 20.0)
}) == [true, false, false]

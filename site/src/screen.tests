// Helpers for page tests, which read the canvases back as a person would.
import test_tabs { BrowserTab, css, wait }
import ./helpers { thickness_seen }
import ./model { Cell }

// Where a point of the wand's layout is on a canvas.
pub fn place_on(tab: BrowserTab, canvas: Str, x: F64, y: F64) -> (F64, F64) {
  box = tab.bounding_box(canvas)
  unit = min(box.width, box.height) / 2.56
  (box.width / 2.0 + x * unit, box.height / 2.0 + y * unit)
}

// The colors of a wand of three by three patches, as rows of thicknesses. Each is read just beside
// its number.
pub fn colors_on(tab: BrowserTab, canvas: Str) -> Text {
  offsets = [-0.613, 0.0, 0.613]
  offsets.map(y => offsets.map(x => color_on(tab, canvas, x - 0.12, y)).join("")).join(" ")
}

// A thickness, or "-" where nothing is painted, or "?" for a color that isn't in the key.
pub fn color_on(tab: BrowserTab, canvas: Str, x: F64, y: F64) -> Text {
  (left, top) = place_on(tab, canvas, x, y)
  color = tab.color_at(canvas, left, top)
  if color.a == 0 { return "-" }
  if thickness_seen(color.r, color.g, color.b) is some(units) { "{units}" } else { "?" }
}

// A patch's color, which is read just above its number. Where the gloss is at its brightest, it
// turns black to this charcoal.
pub fn patch_color(tab: BrowserTab, canvas: Str, cell: Cell, pitch: F64) -> Text {
  y = cell.y - 0.19 * pitch
  if has_color(tab, canvas, cell.x, y, (51, 49, 60)) {
    "1"
  } else {
    color_on(tab, canvas, cell.x, y)
  }
}

pub fn has_color(tab: BrowserTab, canvas: Str, x: F64, y: F64, rgb: (Int, Int, Int)) -> Bool {
  (left, top) = place_on(tab, canvas, x, y)
  color = tab.color_at(canvas, left, top)
  (color.r - rgb.0).abs() + (color.g - rgb.1).abs() + (color.b - rgb.2).abs() <= 12
}

// A chip's rim is white, which is lighter than any color of the film.
pub fn is_white(tab: BrowserTab, canvas: Str, x: F64, y: F64) -> Bool {
  (left, top) = place_on(tab, canvas, x, y)
  color = tab.color_at(canvas, left, top)
  color.r + color.g + color.b > 720
}

// The film's colors, once it has had time to come to rest.
pub fn film_colors(tab: BrowserTab) -> Text {
  wait(2s)
  colors_on(tab, css("#film"))
}

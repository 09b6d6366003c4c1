// Helpers for page tests, which read the canvases back as a person would.
import test_tabs { BrowserTab, css, open_blank_tab, wait }
import ./helpers { thickness_seen }
import ./levels { levels }
import ./model { Board, Cell }

pub fn open_game() -> BrowserTab {
  tab = open_blank_tab()
  tab.visit("/")
  tab.set_frame_rate(4)
  tab
}

// Where a point of the wand's layout is on a canvas.
pub fn place_on(tab: BrowserTab, canvas: Str, x: F64, y: F64) -> (F64, F64) {
  box = tab.bounding_box(canvas)
  unit = min(box.width, box.height) / 2.56
  (box.width / 2.0 + x * unit, box.height / 2.0 + y * unit)
}

// The colors of a wand of three by three patches, as rows of thicknesses. Each is read just beside
// its number.
pub fn colors_on(tab: BrowserTab, canvas: Str) -> Text {
  offsets = [-0.613, 0.0, 0.613]
  offsets.map(y => offsets.map(x => color_on(tab, canvas, x - 0.12, y)).join("")).join(" ")
}

// A thickness, or "-" where nothing is painted, or "?" for a color that isn't in the key.
pub fn color_on(tab: BrowserTab, canvas: Str, x: F64, y: F64) -> Text {
  (left, top) = place_on(tab, canvas, x, y)
  color = tab.color_at(canvas, left, top)
  if color.a == 0 { return "-" }
  if thickness_seen(color.r, color.g, color.b) is some(units) { "{units}" } else { "?" }
}

// A patch's color, which is read just above its number. Where the gloss is at its brightest, it
// turns black to this charcoal.
pub fn patch_color(tab: BrowserTab, canvas: Str, cell: Cell, pitch: F64) -> Text {
  y = cell.y - 0.19 * pitch
  if has_color(tab, canvas, cell.x, y, (51, 49, 60)) {
    "1"
  } else {
    color_on(tab, canvas, cell.x, y)
  }
}

pub fn has_color(tab: BrowserTab, canvas: Str, x: F64, y: F64, rgb: (Int, Int, Int)) -> Bool {
  (left, top) = place_on(tab, canvas, x, y)
  color = tab.color_at(canvas, left, top)
  (color.r - rgb.0).abs() + (color.g - rgb.1).abs() + (color.b - rgb.2).abs() <= 12
}

// A chip's rim is white, which is lighter than any color of the film.
pub fn is_white(tab: BrowserTab, canvas: Str, x: F64, y: F64) -> Bool {
  (left, top) = place_on(tab, canvas, x, y)
  color = tab.color_at(canvas, left, top)
  color.r + color.g + color.b > 720
}

// The film's colors, once it has had time to come to rest.
pub fn film_colors(tab: BrowserTab) -> Text {
  wait(2s)
  colors_on(tab, css("#film"))
}

// Presses the buttons for some sides, such as "BD", slowly enough that no two are a double click.
pub fn turn(tab: BrowserTab, letters: Str) {
  for letter in letters.chars {
    wait(510ms)
    tab.click("Turn {letter} down")
  }
}

pub fn turns_taken(tab: BrowserTab) -> Text { tab.texts(css(".counts dd"))[1] }

pub fn choose_film(tab: BrowserTab, name: Str) {
  tab.click("Films")
  tab.click(css(".films button[aria-label^='{name},']"))
}

// Opens a film and brings down some sides, such as "BD". The board is what it should then show.
pub fn open_film(name: Str, letters: Str) -> (BrowserTab, Board) {
  tab = open_game()
  tab.set_reduced_motion(true)
  choose_film(tab, name)
  var board = Board(levels.first_where(level => level.name == name) else panic("no such film"))
  for letter in letters.lower_ascii().bytes {
    tab.press("{Char(letter)}")
    board = board.after(letter - 'a')
  }

  wait(500ms)
  (tab, board)
}

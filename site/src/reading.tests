// Reads the figures that are painted on a canvas, from its pixels. Only ink that stands out from
// what's behind it counts, and that's judged by lightness alone, as it would be without color
// vision.
import test_tabs { BrowserTab, TestColor, css }
import ./model { Cell }
import ./screen { color_on, is_white, place_on }

// Some figures, and a picture of each in that order. The pictures fit DejaVu Sans Bold, so the
// tests that read text need that to be the system's font.
pub table Alphabet | figures: Str            | pictures: Str {
  numbers          | "0 1 2 3 4 5 6 7 8 9 →" | number_pictures
  letters          | "A B C D E F"           | letter_pictures
}

const number_pictures = """
  ...###.. #####... .#####.. .#####.. ....##.. #######. ...####. ######## ..#####. ..####.. ........
  ..#####. #####... #######. ######## ...####. #######. .######. ######## .######. .######. ........
  .##..##. #..##... ##..#### .....### ...####. ###..... .###.... ....#### ###..### ###.###. ........
  ###...## ...##... .....### .....### ..#####. #####... .##..... .....##. ###..### ##...### ........
  ###...## ...##... .....### ...####. .##.###. #######. ######.. ....###. #######. ##...### ......#.
  ##....## ...##... ....###. ..####.. .##.###. ######## #######. ....##.. .######. ###.#### ......##
  ###...## ...##... ...###.. ...##### ##..###. .....### ###..### ...###.. .######. .####### ########
  ###...## ...##... ..###... .....### ######## .....### ###..### ...##... ###..### ......## ########
  ###...## ...##... .###.... .....### ######## .....### ###..### ..###... ##....## .....### ......#.
  .##..##. ...###.. ####.... #....### ######## ##...### .##..### ..###... ###..### .....##. .....##.
  .######. ######## ######## #######. ....###. #######. .######. ..##.... #######. .#####.. ........
  ...###.. ######## ######## .#####.. ....###. .#####.. ..####.. ..##.... ..####.. .####... ........
  """
const letter_pictures = """
  ...##... #######. ...####. ######.. ######## ########
  ...##... #######. .####### #######. ######## ########
  ..####.. ###..##. .####### ##...##. ###..... ###.....
  ..####.. ###..##. .###...# ##...##. ###..... ###.....
  ..####.. #######. ###..... ##....## ######## ########
  ..#####. #######. ###..... ##....## ######## ########
  .##..##. ###..##. ##...... ##....## ######## ########
  .##..##. ###..### ###..... ##....## ###..... ###.....
  .######. ###..### ###..... ##...##. ###..... ###.....
  .######. ###..### ####...# #######. ###..... ###.....
  .#....## #######. .####### ######.. ######## ###.....
  ##....## ######.. ..###### #####... ######## ###.....
  """
const picture_width = 8
const picture_height = 12

// These are shares of the font's size.
const figure_height = 0.72
const figure_room = 0.76
const column_width = 0.06

// The least contrast that WCAG allows for large text.
const least_contrast = 3.0

// The text that's centered on a point, in a font of some size, with room for `length` figures.
pub fn text_at(
  tab: BrowserTab,
  canvas: Str,
  x: F64,
  y: F64,
  size: F64,
  length: Int,
  alphabet: Alphabet = :numbers,
) -> Text {
  (width, height) = (size * figure_room * F64(length), size * figure_height)
  (left, top) = place_on(tab, canvas, x - width / 2.0, y - height / 2.0)
  (right, bottom) = place_on(tab, canvas, x + width / 2.0, y + height / 2.0)
  background = tab.color_at(canvas, (left + right) / 2.0, top - (bottom - top) * 0.2)
  column_count = (figure_room * F64(length) / column_width).to_int_clamped()

  var text = "", figure = List<List<Bool>>()
  for column in 0..column_count {
    across = left + (right - left) * middle_of(column, column_count)
    ink = List.filled_by(picture_height, row => {
      down = top + (bottom - top) * middle_of(row, picture_height)
      contrast(tab.color_at(canvas, across, down), background) >= least_contrast
    })

    if ink.has(true) {
      figure.push(ink)
    } else {
      text.add(name_of(replace(edit figure, []), alphabet))
    }
  }

  text + name_of(figure, alphabet)
}

// The number and the color of a patch's chip, or none if there's no chip's white rim.
pub fn chip_on(tab: BrowserTab, cell: Cell, pitch: F64) -> (Text, Text)? {
  (x, y, radius) = (cell.x + 0.24 * pitch, cell.y + 0.22 * pitch, 0.025 + 0.065 * pitch)
  film = css("#film")
  if not is_white(tab, film, x - radius, y) { return none }
  (text_at(tab, film, x, y, radius * 1.4, 1), color_on(tab, film, x - radius * 0.75, y))
}

fn middle_of(part: Int, count: Int) -> F64 { (F64(part) + 0.5) / F64(count) }

// The figure that some columns of ink look most like, or "?" if they look like none.
fn name_of(columns: [List<Bool>], alphabet: Alphabet) -> Text {
  if columns.is_empty() { return "" }
  figures = alphabet.figures.words().list()
  scores =
    List.filled_by(figures.size, index => (figures[index], unlikeness(columns, alphabet, index)))
  (figure, score) = scores.min_by(entry => entry.1) else panic("there are figures")
  if score > 33 { "?" } else { figure }
}

// The percentage of their area in which some ink and a figure's picture differ, at the same width.
fn unlikeness(columns: [List<Bool>], alphabet: Alphabet, figure: Int) -> Int {
  width = columns.size * picture_width
  var differences = 0
  for row, line in alphabet.pictures.lines() {
    dots = line.words().list()[figure]
    for across in 0..width {
      if columns[across / picture_width][row] != (dots[across / columns.size] == '#') {
        differences += 1
      }
    }
  }

  100 * differences / (width * picture_height)
}

pub fn contrast(a: TestColor, b: TestColor) -> F64 {
  ratio = (luminance(a) + 0.05) / (luminance(b) + 0.05)
  max(ratio, 1.0 / ratio)
}

fn luminance(color: TestColor) -> F64 {
  0.2126 * light(color.r) + 0.7152 * light(color.g) + 0.0722 * light(color.b)
}

fn light(level: Int) -> F64 { (F64(level) / 255.0).pow(2.2) }

import test_tabs { BrowserTab, css, wait }
import ./playing { open_film, open_game, turn }
import ./reading { chip_on, text_at }
import ./screen { color_on, patch_color, place_on }

with test_tabs

test "each patch has its own color and number, in ink that shows" {
  set_time_limit(5m)

  // Between them, these have both shapes of wand, and every thickness from 1 to 10.
  (name, turns) = each(("Dawn", ""), ("Heart", "BA"), ("Rose", "BECD"), ("Beach Ball", "CEC"))
  (tab, board) = open_film(name, turns)
  for cell in board.cells {
    number = "{cell.units}"
    expect text_at(tab, css("#film"), cell.x, cell.y, board.pitch * 0.34, number.size) == number
    expect patch_color(tab, css("#film"), cell, board.pitch) == "{min(cell.units, 6)}"
  }
}

test "the target has each goal's color and number, wherever the wand has turned to" {
  set_time_limit(5m)
  (name, turns) = each(("Sash", "CD"), ("Marble", "B"), ("Sunrise", "F"))
  (tab, board) = open_film(name, turns)
  for cell in board.cells {
    expect text_at(tab, css("#target"), cell.x, cell.y, board.pitch * 0.44, 1) == "{cell.goal}"
    expect patch_color(tab, css("#target"), cell, board.pitch) == "{cell.goal}"
  }
}

test "just the patches that are wrong wear chips, each with its goal's number and color" {
  set_time_limit(5m)
  (name, turns) = each(("Pinwheel", "B"), ("Rose", ""))
  (tab, board) = open_film(name, turns)
  for cell in board.cells {
    chip = chip_on(tab, cell, board.pitch)
    if cell.units == cell.goal {
      expect chip is none
    } else {
      expect chip == some(("{cell.goal}", "{cell.goal}"))
    }
  }
}

test "a pop leaves a zero where each patch ran out" {
  set_time_limit(5m)
  (tab, board) = open_film("Bullseye", "E")
  expect board.has_popped()
  for cell in board.cells {
    number = text_at(tab, css("#film"), cell.x, cell.y, board.pitch * 0.34, 1)
    expect number == if cell.units == 0 { "0" } else { "" }
  }
}

test "a patch wears a chip of the color that it needs" {
  tab = open_game()
  wait(1s)
  expect [-0.518, 0.708].map(x => color_on(tab, css("#film"), x, 0.135)) == ["2", "4"]
}

test "the key gives each color's number" {
  expect open_game().texts(css(".color-key li"))
    == ["1 black", "2 gold", "3 magenta", "4 green", "5 blue", "6+ pearl"]
}

// The tests above read figures with motion reduced. This one looks for dark ink as the film swirls.
test "each color carries a different number, on the film and on the target" {
  set_time_limit(120s)
  tab = open_game()
  turn(tab, "D")
  wait(2s)
  canvas = css(each("#film", "#target"))
  figures = [-0.613, 0.0, 0.613].map(y => ink_around(tab, canvas, y))
  expect figures.all(figure => figure.has(true)) and Set.of(figures).size == 3
}

// Which points are dark in a small grid over the middle of a patch in the middle column.
fn ink_around(tab: BrowserTab, canvas: Str, y: F64) -> List<Bool> {
  (left, top) = place_on(tab, canvas, -0.05, y - 0.06)
  (right, bottom) = place_on(tab, canvas, 0.05, y + 0.06)
  List.filled_by(25, index => {
    (across, down) = (F64(index % 5) / 4.0, F64(index / 5) / 4.0)
    color = tab.color_at(canvas, left + (right - left) * across, top + (bottom - top) * down)
    color.r + color.g + color.b < 200
  })
}

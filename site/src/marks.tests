import test_tabs { css }
import ./playing { open_film }
import ./reading { chip_on, text_at }
import ./screen { patch_color }

with test_tabs

test "each patch has its own color and number, in ink that shows" {
  set_time_limit(5m)

  // Between them, these have both shapes of wand, and every thickness from 1 to 10.
  (name, turns) = each(("Dawn", ""), ("Heart", "BA"), ("Rose", "BECD"), ("Beach Ball", "CEC"))
  (tab, board) = open_film(name, turns)
  for cell in board.cells {
    number = "{cell.units}"
    expect text_at(tab, css("#film"), cell.x, cell.y, board.pitch * 0.34, number.size) == number
    expect patch_color(tab, css("#film"), cell, board.pitch) == "{min(cell.units, 6)}"
  }
}

test "the target has each goal's color and number, wherever the wand has turned to" {
  set_time_limit(5m)
  (name, turns) = each(("Sash", "CD"), ("Marble", "B"), ("Sunrise", "F"))
  (tab, board) = open_film(name, turns)
  for cell in board.cells {
    expect text_at(tab, css("#target"), cell.x, cell.y, board.pitch * 0.44, 1) == "{cell.goal}"
    expect patch_color(tab, css("#target"), cell, board.pitch) == "{cell.goal}"
  }
}

test "just the patches that are wrong wear chips, each with its goal's number and color" {
  set_time_limit(5m)
  (name, turns) = each(("Pinwheel", "B"), ("Rose", ""))
  (tab, board) = open_film(name, turns)
  for cell in board.cells {
    chip = chip_on(tab, cell, board.pitch)
    if cell.units == cell.goal {
      expect chip is none
    } else {
      expect chip == some(("{cell.goal}", "{cell.goal}"))
    }
  }
}

test "a pop leaves a zero where each patch ran out" {
  set_time_limit(5m)
  (tab, board) = open_film("Bullseye", "E")
  expect board.has_popped()
  for cell in board.cells {
    number = text_at(tab, css("#film"), cell.x, cell.y, board.pitch * 0.34, 1)
    expect number == if cell.units == 0 { "0" } else { "" }
  }
}

import math { tau }
import test_tabs { BrowserTab, css, wait }
import ./helpers { sketched }
import ./levels { levels }
import ./making { draw, save_as }
import ./model { Board, board_of }
import ./playing { choose_film, ending, open_film, open_game, turn }
import ./reading { text_at }
import ./screen { color_on, has_color, patch_color }

with test_tabs

const thread_color = (255, 248, 234)

test "every film and its target are painted with their own colors and threads, after a turn" {
  set_time_limit(10m)
  tab = open_game()
  tab.set_reduced_motion(true)
  shape = each(Shape.square, Shape.round)
  for level in levels.filter(it => it.shape == shape) {
    dipped = Board(level)
    side = Side.all.first_where(
      it => dipped.allows(Int(it)) and not dipped.after(Int(it)).is_over()
    ) else panic("every film has a turn that doesn't end it")
    choose_film(tab, level.name)
    tab.press(side.name)
    wait(500ms)

    board = dipped.after(Int(side))
    expect_threads(tab, css("#film"), board)
    expect_threads(tab, css("#target"), board)
    for cell in board.cells {
      expect patch_color(tab, css("#film"), cell, board.pitch) == "{min(cell.units, 6)}"
      expect patch_color(tab, css("#target"), cell, board.pitch) == "{cell.goal}"
    }
  }
}

test "a saved film is painted with the thread and the colors that were drawn, and can be matched" {
  set_time_limit(120s)
  tab = open_game()
  tab.click("Make a film")
  draw(tab, "picture", "444 222 333")
  draw(tab, "pools", "aaa aaa bbb")
  save_as(tab, "Shelf")
  wait(500ms)

  board = board_of(sketched("444 222 333", pools: "aaa aaa bbb"))
  expect_threads(tab, css("#film"), board)
  expect_threads(tab, css("#target"), board)
  for cell in board.cells {
    expect patch_color(tab, css("#target"), cell, board.pitch) == "{cell.goal}"
  }

  tab.press("c")
  expect ending(tab) == "Matched! ★★★ No turn wasted, and no hint."
}

// Looks at the middle of each border between two patches, and toward both of its ends, short of
// where the wire would cover it.
fn expect_threads(tab: BrowserTab, canvas: Str, board: Board) {
  for index, cell in board.cells {
    for other in board.cells[..index] {
      (across, down) = (other.x - cell.x, other.y - cell.y)
      if across.hypot(down) > 1.01 * board.pitch { continue }
      near_end = if board.sides == 4 { 0.38 } else { 0.23 }
      for along in [-near_end, 0.0, near_end] {
        (x, y) = (cell.x + across / 2.0 - down * along, cell.y + down / 2.0 + across * along)
        expect has_color(tab, canvas, x, y, thread_color) == (cell.pool != other.pool)
      }
    }
  }
}

test "each bead has its side's letter, counterclockwise from the lowest, which alone is lit" {
  set_time_limit(120s)
  (name, turns, radius, letters) =
    each(("Undertow", "D", 1.045, "DABC"), ("Trefoil", "C", 1.125, "CDEFAB"))
  (tab, _) = open_film(name, turns)
  for index, letter in letters.bytes {
    angle = tau * F64(index) / F64(letters.size)
    (x, y) = (radius * angle.sin(), radius * angle.cos())
    expect text_at(tab, css("#film"), x, y, 0.1, 1, alphabet: :letters) == "{Char(letter)}"
    expect has_color(tab, css("#film"), x, y - 0.06, (244, 240, 255)) == (index == 0)
  }
}

test "a white thread is painted where the liquid pools, and turns with the wand" {
  tab = open_game()
  choose_film(tab, "Ribbons")
  turn(tab, "B")
  wait(2s)
  expect [-0.184, 0.184].map(x => color_on(tab, css("#film"), x, 0.0) == "6") == [false, true]
}

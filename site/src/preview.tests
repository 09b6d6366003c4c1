import test_tabs { BrowserTab, css, wait }
import ./model { Cell }
import ./playing { open_film, open_game, turn }
import ./reading { chip_on, text_at }
import ./screen { color_on, film_colors, has_color, place_on }

with test_tabs

// An arrowhead is white, which is nearest to pearl.
fn has_arrow(tab: BrowserTab, x: F64, y: F64) -> Bool { color_on(tab, css("#film"), x, y) == "6" }

test "pointing at a turn shows where the liquid would go, and changes nothing" {
  set_time_limit(120s)
  tab = open_game()
  tab.hover("Turn B down")
  wait(400ms)
  expect has_arrow(tab, 0.331, 0.0) and not has_arrow(tab, 0.0, -0.331)
  tab.focus("Turn C down")
  wait(400ms)
  expect has_arrow(tab, 0.0, -0.331) and not has_arrow(tab, 0.331, 0.0)
  tab.hover(css("h1"))
  expect film_colors(tab) == "333 333 333"
  expect not has_arrow(tab, 0.0, -0.331)
}

test "a preview marks the patch that would run out" {
  tab = open_game()
  turn(tab, "DA")
  wait(2s)
  (left, top) = place_on(tab, css("#film"), 0.613 + 0.159, -0.613)
  expect tab.color_at(css("#film"), left, top).r < 100
  tab.hover("Turn D down, which pops the film")
  wait(400ms)
  ring = tab.color_at(css("#film"), left, top)
  expect (ring.r, ring.g, ring.b) == (255, 154, 154)
}

test "in a preview, the chips mark what would be wrong afterward" {
  tab = open_game()
  (button, color) = each(("Turn B down", "3"), ("Turn D down", "4"))
  tab.hover(button)
  wait(500ms)
  expect color_on(tab, css("#film"), 0.708, 0.135) == color
}

test "a thick patch gets a second arrowhead" {
  tab = open_game()
  turn(tab, "C")
  wait(2s)
  tab.hover(css("h1"))
  tab.hover("Turn A down")
  wait(500ms)
  expect has_arrow(tab, 0.0, 0.258) and has_arrow(tab, 0.0, 0.319)
  expect has_arrow(tab, 0.0, -0.331) and not has_arrow(tab, 0.0, -0.27)
}

test "on a round wand, each seam that liquid would cross has an arrowhead for each unit" {
  set_time_limit(120s)
  (tab, board) = open_film("Rose", "")
  tab.hover("Turn F down")
  wait(500ms)

  // Side F is at the lower left. A lone arrowhead lies between the places for a pair.
  (across, down) = (-0.866 * board.pitch, 0.5 * board.pitch)
  for cell in board.cells {
    next = board.cells.first_where(
      it => (it.x - cell.x - across).hypot(it.y - cell.y - down) < 0.01
    ) else continue
    tips = [0.48, 0.54, 0.58].filter(share => {
      has_color(tab, css("#film"), cell.x + across * share, cell.y + down * share, (255, 255, 255))
    })

    expected: List<F64> = if next.pool != cell.pool {
      []
    } else if cell.units < 4 {
      [0.54]
    } else {
      [0.48, 0.58]
    }

    expect tips == expected
  }
}

fn expect_change(tab: BrowserTab, cell: Cell, pitch: F64, after: Int) {
  if after == 0 {
    expect text_at(tab, css("#film"), cell.x, cell.y, pitch * 0.34, 1) == "0"
  } else {
    change = if after == cell.units { "{after}" } else { "{cell.units}→{after}" }
    y = cell.y - 0.05 * pitch
    expect text_at(tab, css("#film"), cell.x, y, pitch * 0.25, change.char_count()) == change
  }
}

test "a preview gives each patch's number before and after the turn" {
  set_time_limit(5m)
  (name, turns, side) = each(("Dawn", "B", Side.a), ("Beach Ball", "CEC", Side.f))
  (tab, board) = open_film(name, turns)
  tab.hover(css(".turns button", showing: "{side.letter} down"))
  wait(500ms)
  for index, after in board.after(Int(side)).cells {
    cell = board.cells[index]
    expect_change(tab, cell, board.pitch, after.units)
    expect (chip_on(tab, cell, board.pitch) is none) == (after.units == after.goal)
  }
}

test "a black patch's preview can be read as a thick neighbor's pale fringe swirls past" {
  set_time_limit(5m)
  (name, turns, side) = each(("Pinwheel", "C", Side.b), ("Sash", "DCD", Side.a))
  (tab, board) = open_film(name, turns)
  tab.set_reduced_motion(false)
  tab.hover(css(".turns button", showing: "{side.letter} down"))
  expect board.cells[3].units == 1
  for _ in 0..6 {
    wait(1500ms)
    expect_change(tab, board.cells[3], board.pitch, 3)
  }
}

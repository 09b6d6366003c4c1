// One double click takes at most one turn.
import test_tabs { BrowserTab, css, wait }
import ./making { ending, film_open }
import ./screen { open_film, place_on }

with test_tabs

type Hand = mouse | finger

// A place in the window, and the element that's there. Buttons and beads move on, but it doesn't.
data Spot { target: Text, x: F64, y: F64 }

fn button_spot(tab: BrowserTab, letter: Str) -> Spot {
  (row, button) = (tab.bounding_box(css(".turns")), tab.bounding_box("Turn {letter} down"))
  Spot {
    target: css(".turns"),
    x: button.x - row.x + button.width / 2.0,
    y: button.y - row.y + button.height / 2.0,
  }
}

// Where B's bead starts, on a square wand.
fn bead_spot(tab: BrowserTab) -> Spot {
  (x, y) = place_on(tab, css("#film"), 1.045, 0.0)
  Spot { target: css("#film"), x, y }
}

fn Hand.click(self, tab: BrowserTab, spot: Spot) {
  if self == :finger {
    tab.finger_down(spot.target, spot.x, spot.y)
    tab.finger_up()
  } else {
    tab.point_at(spot.target, spot.x, spot.y)
    tab.pointer_down()
    tab.pointer_up()
  }
}

test "a double click or tap on a turn button or a bead takes one turn, and two slow ones take two" {
  set_time_limit(5m)
  hand = each(Hand.mouse, Hand.finger)
  (is_bead, pause, shown) = each(
    (false, 150ms, "Undertow B 1"),
    (true, 250ms, "Undertow B 1"),
    (false, 700ms, "Undertow C 2"),
  )
  (tab, _) = open_film("Undertow", "")
  spot = if is_bead { bead_spot(tab) } else { button_spot(tab, "B") }
  hand.click(tab, spot)
  wait(pause)
  hand.click(tab, spot)
  expect film_open(tab) == shown
  wait(2s)
  expect film_open(tab) == shown
}

test "quick clicks in different places all count, and so does a key" {
  set_time_limit(120s)
  (tab, _) = open_film("Sash", "")
  tab.click("Turn C down")
  wait(150ms)
  tab.click("Turn D down")
  tab.press("a")
  expect ending(tab) == "Matched! ★★★ No turn wasted, and no hint."
}

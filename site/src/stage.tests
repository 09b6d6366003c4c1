import math { tau }
import test_tabs { BrowserTab, css, wait }
import ./playing { open_film, open_game, turns_taken }
import ./screen { colors_on, film_colors, place_on }

with test_tabs

fn point_at(tab: BrowserTab, x: F64, y: F64) {
  (left, top) = place_on(tab, css("#film"), x, y)
  tab.point_at(css("#film"), left, top)
}

fn touch_and_swing_down(tab: BrowserTab) {
  (right, bottom) = (place_on(tab, css("#film"), 0.8, 0.0), place_on(tab, css("#film"), 0.0, 0.8))
  tab.finger_down(css("#film"), right.0, right.1)
  tab.finger_move(css("#film"), bottom.0, bottom.1)
}

test "a drag turns the wand, which drains only when it's let go" {
  set_time_limit(120s)
  tab = open_game()
  point_at(tab, -0.8, 0.0)
  tab.pointer_down()
  point_at(tab, -0.2, 0.8)
  expect turns_taken(tab) == "0"
  tab.pointer_up()
  expect tab.name_of(css("#film")).contains("side D lowest")
  expect film_colors(tab) == "222 333 444"
}

test "a drag that comes back, a wiggle in the middle and a tap on the film cost no turn" {
  tab = open_game()
  point_at(tab, -0.8, 0.0)
  tab.pointer_down()
  point_at(tab, 0.0, 0.8)
  point_at(tab, -0.8, 0.2)
  tab.pointer_up()
  point_at(tab, 0.08, 0.0)
  tab.pointer_down()
  point_at(tab, -0.08, 0.0)
  tab.pointer_up()
  tab.tap(css("#film"))
  expect turns_taken(tab) == "0"
}

test "clicking a bead brings its side down, wherever the bead has moved to" {
  tab = open_game()
  for letter in ["D", "C"] {
    point_at(tab, -1.05, 0.0)
    tab.pointer_down()
    tab.pointer_up()
    expect tab.name_of(css("#film")).contains("side {letter} lowest")
    wait(1s)
  }
}

test "a touch that's interrupted puts the wand back" {
  set_time_limit(120s)
  tab = open_game()
  touch_and_swing_down(tab)
  tab.cancel_touch()
  wait(1s)
  expect turns_taken(tab) == "0"
  expect colors_on(tab, css("#target")) == "234 234 234"
}

test "a second finger neither takes the wand nor lets it go" {
  tab = open_game()
  touch_and_swing_down(tab)
  (left, top) = place_on(tab, css("#film"), -1.05, 0.0)
  tab.finger_down(css("#film"), left, top, finger: 2)
  tab.finger_up(finger: 2)
  expect turns_taken(tab) == "0"
  tab.finger_up()
  expect tab.name_of(css("#film")).contains("side B lowest")
}

// A place on the film's canvas, some degrees clockwise from straight down.
fn place_around(tab: BrowserTab, degrees: Int, radius: F64) -> (F64, F64) {
  angle = F64(degrees) * tau / 360.0
  place_on(tab, css("#film"), -radius * angle.sin(), radius * angle.cos())
}

fn is_lowest(tab: BrowserTab, letter: Str) -> Bool {
  tab.name_of(css("#film")).contains("side {letter} lowest")
}

test "a drag turns a round wand to the nearest of its six sides" {
  set_time_limit(120s)
  (tab, _) = open_film("Trefoil", "B")
  var spent = 1
  for (degrees, letter) in [
    (25, "B"), (35, "C"), (85, "C"), (95, "D"), (200, "E"), (-25, "B"), (-35, "A"), (-95, "F"),
  ] {
    (from, to) = (place_around(tab, 0, 0.8), place_around(tab, degrees, 0.8))
    tab.point_at(css("#film"), from.0, from.1)
    tab.pointer_down()
    tab.point_at(css("#film"), to.0, to.1)
    expect turns_taken(tab) == "{spent}"
    tab.pointer_up()
    expect is_lowest(tab, letter)
    if letter != "B" {
      spent += 1
      tab.press("z")
    }

    wait(500ms)
  }
}

test "tapping a round wand's bead brings its side down, and tapping between two does nothing" {
  set_time_limit(120s)
  (tab, _) = open_film("Trefoil", "B")
  var spent = 1
  for (degrees, letter) in [
    (0, "B"), (60, "A"), (90, "B"), (120, "F"), (180, "E"), (240, "D"), (300, "C"),
  ] {
    (left, top) = place_around(tab, degrees, 1.125)
    tab.finger_down(css("#film"), left, top)
    expect turns_taken(tab) == "{spent}"
    tab.finger_up()
    expect is_lowest(tab, letter)
    if letter != "B" {
      spent += 1
      tab.press("z")
    }

    wait(500ms)
  }
}

import test_tabs { BrowserTab, css, wait }
import ./screen { film_colors, open_game, place_on, turns_taken }

with test_tabs

fn point_at(tab: BrowserTab, x: F64, y: F64) {
  (left, top) = place_on(tab, css("#film"), x, y)
  tab.point_at(css("#film"), left, top)
}

fn touch_and_swing_down(tab: BrowserTab) {
  (right, bottom) = (place_on(tab, css("#film"), 0.8, 0.0), place_on(tab, css("#film"), 0.0, 0.8))
  tab.finger_down(css("#film"), right.0, right.1)
  tab.finger_move(css("#film"), bottom.0, bottom.1)
}

test "a drag turns the wand, which drains only when it's let go" {
  set_time_limit(120s)
  tab = open_game()
  point_at(tab, -0.8, 0.0)
  tab.pointer_down()
  point_at(tab, -0.2, 0.8)
  expect turns_taken(tab) == "0"
  tab.pointer_up()
  expect tab.name_of(css("#film")).contains("side D lowest")
  expect film_colors(tab) == "222 333 444"
}

test "a drag that comes back, a wiggle in the middle and a tap on the film cost no turn" {
  tab = open_game()
  point_at(tab, -0.8, 0.0)
  tab.pointer_down()
  point_at(tab, 0.0, 0.8)
  point_at(tab, -0.8, 0.2)
  tab.pointer_up()
  point_at(tab, 0.08, 0.0)
  tab.pointer_down()
  point_at(tab, -0.08, 0.0)
  tab.pointer_up()
  tab.tap(css("#film"))
  expect turns_taken(tab) == "0"
}

test "clicking a bead brings its side down, wherever the bead has moved to" {
  tab = open_game()
  for letter in ["D", "C"] {
    point_at(tab, -1.05, 0.0)
    tab.pointer_down()
    tab.pointer_up()
    expect tab.name_of(css("#film")).contains("side {letter} lowest")
    wait(1s)
  }
}

test "a touch that's interrupted puts the wand back" {
  set_time_limit(120s)
  tab = open_game()
  touch_and_swing_down(tab)
  tab.cancel_touch()
  wait(1s)
  expect turns_taken(tab) == "0"
  expect screen.colors_on(tab, css("#target")) == "234 234 234"
}

test "a second finger neither takes the wand nor lets it go" {
  tab = open_game()
  touch_and_swing_down(tab)
  (left, top) = place_on(tab, css("#film"), -1.05, 0.0)
  tab.finger_down(css("#film"), left, top, finger: 2)
  tab.finger_up(finger: 2)
  expect turns_taken(tab) == "0"
  tab.finger_up()
  expect tab.name_of(css("#film")).contains("side B lowest")
}

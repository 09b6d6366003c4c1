import test_tabs { css, role, wait }
import ./playing { open_game, turns_taken }
import ./screen { place_on }

with test_tabs

test "a film can be played with the keys alone" {
  set_time_limit(120s)
  tab = open_game()
  for (key, lowest) in [
    ("left", "D"), ("c", "C"), ("z", "D"), ("r", "A"), ("h", "A"), ("right", "B"),
  ] {
    tab.press(key)
    expect tab.name_of(css("#film")).contains("side {lowest} lowest")
  }

  wait(2s)
  expect tab.texts(role(:alert)) == ["Matched! ★☆☆ 2 turns wasted, with a hint."]
  tab.press("enter")
  tab.press("b")
  expect tab.is_visible("Film 2 of 18") and turns_taken(tab) == "1"
}

test "the lowest side, a missing side and a held key cost no turns" {
  tab = open_game()
  tab.press("a")
  tab.press("e")
  expect turns_taken(tab) == "0"
  tab.key_down("left")
  tab.key_repeat("left")
  tab.key_up("left")
  expect turns_taken(tab) == "1"
}

test "the wand doesn't turn behind a dialog" {
  tab = open_game()
  (key, title) = each(("?", "How to play"), ("g", "Choose a film"))
  tab.press(key)
  expect tab.is_visible(role(:dialog, title))
  tab.press("c")
  tab.press("escape")
  expect turns_taken(tab) == "0" and not tab.is_visible(role(:dialog, title))
}

test "a key that's pressed in the middle of a drag ends the drag" {
  tab = open_game()
  (right, bottom) = (place_on(tab, css("#film"), 0.8, 0.0), place_on(tab, css("#film"), 0.0, 0.8))
  tab.point_at(css("#film"), right.0, right.1)
  tab.pointer_down()
  tab.point_at(css("#film"), bottom.0, bottom.1)
  tab.press("c")
  tab.pointer_up()
  expect turns_taken(tab) == "1"
}

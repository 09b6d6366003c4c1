import test_tabs { css }
import ./playing { choose_film, ending, film_open, open_game, press_keys }
import ./screen { colors_on, film_colors }

with test_tabs

test "the page survives random use" {
  set_time_limit(5m)
  tab = open_game()
  tab.resize(480, 800)
  tab.run_random_steps(30)
}

test "the example in README.md goes as it says" {
  set_time_limit(120s)
  tab = open_game()

  // Otherwise a match's bubbles would drift over the colors.
  tab.set_reduced_motion(true)
  choose_film(tab, "Undertow")
  expect film_colors(tab) == "333 333 333" and colors_on(tab, css("#target")) == "222 444 333"
  expect tab.texts(css(".counts dd")) == ["3/9", "0", "2"]
  for (key, rows, matching, turns) in [
    ("c", "222 333 444", "0/9", "1"),
    ("a", "222 444 333", "9/9", "2"),
  ] {
    tab.press(key)
    expect film_colors(tab) == rows and tab.texts(css(".counts dd")) == [matching, turns, "2"]
  }

  expect ending(tab) == "Matched! ★★★ No turn wasted, and no hint."
  tab.visit("/#TmV3.square3-aaaaaaaaa-333333333-444243222")
  expect film_open(tab) == "New A 0" and tab.is_visible("Your film 1 of 1")
  expect tab.texts(css(".counts dd"))[2] == "3"
  press_keys(tab, "cdb")
  expect ending(tab) == "Matched! ★★★ No turn wasted, and no hint."
}

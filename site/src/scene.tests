// What the canvases show as the wand turns.
import test_tabs { css, wait }
import ./playing { open_game }
import ./screen { colors_on, film_colors }

with test_tabs

test "the page opens on an even magenta film" {
  set_time_limit(120s)
  tab = open_game()
  expect film_colors(tab) == "333 333 333"
  expect tab.name_of(css("#film"))
    == "The film, with side A lowest. Its columns are 3 3 3, 3 3 3, 3 3 3."
}

test "each turn drains the film toward the bottom of the screen" {
  set_time_limit(120s)
  tab = open_game()
  tab.click("Turn D down")
  expect film_colors(tab) == "222 333 444"
  tab.click("Turn A down")
  expect film_colors(tab) == "221 432 643"
  expect tab.name_of(css("#film"))
    == "The film, with side A lowest. Its columns are 2 4 6, 2 3 4, 1 2 3."
  expect tab.texts(css(".turns button")) == ["D down pops", "C down 180°", "B down 90°"]
}

test "with reduced motion, a turn shows at once" {
  set_time_limit(120s)
  tab = open_game()
  tab.set_reduced_motion(true)
  tab.click("Turn C down")
  wait(400ms)
  expect colors_on(tab, css("#film")) == "222 333 444"
}

test "the target turns with the wand, and the counts follow the game" {
  set_time_limit(120s)
  tab = open_game()
  expect colors_on(tab, css("#target")) == "234 234 234"
  expect tab.texts(css(".counts dd")) == ["3/9", "0", "1"]
  tab.click("Turn D down")
  wait(3s)
  expect colors_on(tab, css("#target")) == "444 333 222"
  expect tab.name_of(css("#target")) == "The target. Its columns are 4 3 2, 4 3 2, 4 3 2."
  tab.click("Turn A down")
  expect tab.texts(css(".counts dd")) == ["2/9", "2", "1"]
}

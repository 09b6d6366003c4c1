import test_tabs { css, wait }
import ./screen { colors_on, film_colors, open_game }

with test_tabs

test "the page opens on an even magenta film" {
  tab = open_game()
  expect film_colors(tab) == "333 333 333"
  expect tab.name_of(css("#film"))
    == "The film, with side A lowest. Its columns are 3 3 3, 3 3 3, 3 3 3."
}

test "each turn drains the film toward the bottom of the screen" {
  tab = open_game()
  tab.click("Turn D down")
  expect film_colors(tab) == "222 333 444"
  tab.click("Turn A down")
  expect film_colors(tab) == "221 432 643"
  expect tab.name_of(css("#film"))
    == "The film, with side A lowest. Its columns are 2 4 6, 2 3 4, 1 2 3."
  expect tab.texts(css(".turns button")) == ["D down pops", "C down 180°", "B down 90°"]
}

test "with reduced motion, a turn shows at once" {
  tab = open_game()
  tab.set_reduced_motion(true)
  tab.click("Turn C down")
  wait(400ms)
  expect colors_on(tab, css("#film"), 2.56) == "222 333 444"
}

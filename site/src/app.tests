import test_tabs { css }
import ./screen { film_colors, open_game }

with test_tabs

test "the page opens on an even magenta film" {
  tab = open_game()
  expect film_colors(tab) == "333 333 333"
  expect tab.name_of(css("#film"))
    == "The film, with side A lowest. Its columns are 3 3 3, 3 3 3, 3 3 3."
}

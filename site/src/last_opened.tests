// Which film a reload or a new tab opens.
import test_tabs
import ./collecting { copy_link }
import ./making { make_film }
import ./playing { choose_film, film_open, open_slow_game, turn }

with test_tabs

test "choosing the film that's already open makes it the last opened" {
  set_time_limit(120s)
  (first, second) = (open_slow_game(), open_slow_game())
  choose_film(first, "Sash")
  turn(first, "C")
  choose_film(second, "Crown")
  choose_film(first, "Sash")
  first.reload()
  expect film_open(first) == "Sash C 1"
}

type Way = link | workshop | gallery

test "however a film is chosen, and whatever was open, it's the last opened and keeps its try" {
  set_time_limit(5m)
  tab = open_slow_game()
  (name, picture) = each(("Mine", "444 243 222"), ("Undertow", "222 444 333"))
  make_film(tab, name, picture)
  link = copy_link(tab)
  for key in ["h", "c"] { tab.press(key) }
  for way in Way.all {
    for was_open in [true, false] {
      if not was_open { choose_film(tab, "Dawn") }
      tab.store(:local, "progress", `{"current_level":"Crown"}`)
      match way {
        :link => tab.visit(link)
        :workshop => make_film(tab, name, picture)
        :gallery => choose_film(tab, name)
      }

      tab.reload()
      expect film_open(tab) == "{name} C 1" and tab.is_visible("Hint used")
    }
  }
}

test "dipping again after a match makes its film the last opened, though the match doesn't" {
  set_time_limit(120s)
  (first, second) = (open_slow_game(), open_slow_game())
  choose_film(second, "Crown")
  turn(first, "B")
  expect film_open(open_slow_game()) == "Crown A 0"
  first.click("Dip again")
  expect film_open(open_slow_game()) == "Sunset A 0"
}

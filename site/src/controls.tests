import test_tabs { css, role, wait }
import ./playing { open_game, turn, turns_taken }
import ./screen { film_colors }

with test_tabs

test "matching the target wins, and leads to the next film" {
  tab = open_game()
  turn(tab, "B")
  expect tab.is_disabled("Turn A down")
  wait(2s)
  expect tab.texts(role(:alert)) == ["Matched! ★★★ No turn wasted, and no hint."]
  expect tab.is_focused("Next film")
  tab.click("Next film")
  expect tab.is_visible("Film 2 of 18") and tab.is_visible("Ribbons") and tab.is_disabled("Undo")
  expect tab.texts(css(".counts dd")) == ["5/25", "0", "1"]
}

test "a turn that was warned of pops the film, and can be taken back" {
  set_time_limit(120s)
  tab = open_game()
  turn(tab, "DA")
  tab.click("Turn D down, which pops the film")
  wait(2s)
  expect tab.texts(role(:alert)) == ["Pop! A patch drained to zero."]

  // Only the zero is left, where the black patch was.
  expect film_colors(tab) == "1-- --- ---"
  tab.click("Take it back")
  expect film_colors(tab) == "221 432 643"
}

test "Undo takes back a turn, even one that's still draining" {
  set_time_limit(120s)
  tab = open_game()
  expect tab.is_disabled("Undo") and tab.is_disabled("Dip again")
  turn(tab, "DA")
  wait(400ms)
  tab.click("Undo")
  expect film_colors(tab) == "222 333 444"
  expect tab.texts(css(".counts dd")) == ["3/9", "2", "1"]
}

test "dipping again starts over, and can be undone too" {
  set_time_limit(120s)
  tab = open_game()
  turn(tab, "DA")
  tab.click("Dip again")
  expect film_colors(tab) == "333 333 333"
  expect tab.texts(css(".counts dd")) == ["3/9", "2", "1"]
  tab.click("Undo")
  expect film_colors(tab) == "221 432 643"
}

test "Turns counts those taken back, and the reminder of a shorter way doesn't" {
  tab = open_game()
  turn(tab, "C")
  expect tab.has_text(css(".advice"), "There was a shorter way.")
  tab.click("Dip again")
  expect turns_taken(tab) == "1" and tab.has_text(css(".advice"), "Each turn, a patch passes")
  turn(tab, "B")
  wait(2s)
  expect tab.texts(css(".counts dd")) == ["9/9", "2", "1"]
  expect tab.texts(role(:alert)) == ["Matched! ★★☆ 1 turn wasted, and no hint."]
}

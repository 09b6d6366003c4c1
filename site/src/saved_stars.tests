// Each film's best result is kept.
import test_tabs { css, open_blank_tab, role, wait }
import ./playing { fresh_sash, open_game, turn }

with test_tabs

test "stars and the current film outlast a reload, and a worse result doesn't replace a better" {
  set_time_limit(120s)
  tab = open_game()
  turn(tab, "B")
  tab.click("Dip again")
  turn(tab, "C")
  tab.click("Undo")
  turn(tab, "B")
  wait(2s)
  expect tab.texts(role(:alert)) == ["Matched! ★★☆ 1 turn wasted, and no hint."]
  tab.click("Next film")
  tab.reload()
  expect tab.is_visible("Film 2 of 18")
  tab.click("Films")
  expect tab.is_visible("Sunset, 3 stars") and tab.is_visible("You have 3 of 54 stars.")
}

test "the stars and the film that were saved before there were tries still load" {
  tab = open_blank_tab()
  tab.store(:local, "progress", `{"best":{"Sunset":3,"Rose":1},"current_level":"Sash"}`)
  tab.visit("/")
  expect tab.name_of(css("#film")) == fresh_sash
  tab.click("Films")
  expect tab.is_visible("Rose, 1 star") and tab.is_visible("You have 4 of 54 stars.")
}

test "a save that makes no sense starts from the first film" {
  tab = open_game()
  tab.store(:local, "progress", each(`{"best":{"Sunset":9}}`, `{"current_level":"Gone"}`))
  tab.reload()
  expect tab.is_visible("Film 1 of 18")
  tab.click("Films")
  expect tab.is_visible("You have 0 of 54 stars.")
}

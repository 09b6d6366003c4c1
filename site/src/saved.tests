import test_tabs { css, open_blank_tab }
import time
import ./collecting { copy_link }
import ./making { make_film }
import ./playing {
  choose_film, ending, film_open, open_game, open_slow_game, try_on, turn, turns_taken,
}
import ./screen { film_colors }

with test_tabs

const fresh_sash = "The film, with side A lowest. Its columns are 3 2 1, 4 3 2, 3 5 5."

test "a reload keeps a try's turns and its hint, until it has matched" {
  set_time_limit(120s)
  tab = open_game()
  tab.click("Hint")
  turn(tab, "C")
  tab.reload()
  expect tab.name_of(css("#film"))
    == "The film, with side C lowest. Its columns are 2 3 4, 2 3 4, 2 3 4."
  expect film_colors(tab) == "222 333 444"
  expect turns_taken(tab) == "1" and tab.is_visible("Hint used")
  tab.click("Undo")
  turn(tab, "B")
  expect ending(tab) == "Matched! ★☆☆ 1 turn wasted, with a hint." and turns_taken(tab) == "2"
  tab.reload()
  expect film_colors(tab) == "333 333 333" and film_open(tab) == "Sunset A 0"
  expect tab.is_disabled("Undo") and not tab.is_visible("Hint used")
  turn(tab, "B")
  expect ending(tab) == "Matched! ★★★ No turn wasted, and no hint."
}

test "a popped film stays popped" {
  set_time_limit(120s)
  tab = open_game()
  choose_film(tab, "Sash")
  tab.press("b")
  expect ending(tab) == "Pop! A patch drained to zero."
  choose_film(tab, "Sash")
  expect ending(tab) == "Pop! A patch drained to zero."
  tab.reload()
  expect ending(tab) == "Pop! A patch drained to zero."
  choose_film(tab, "Jewel")
  choose_film(tab, "Sash")
  expect ending(tab) == "Pop! A patch drained to zero."
  tab.click("Take it back")
  turn(tab, "CDA")
  expect ending(tab) == "Matched! ★★☆ 1 turn wasted, and no hint." and turns_taken(tab) == "4"
}

test "a dip that's part of a try can be undone after a reload" {
  set_time_limit(120s)
  tab = open_game()
  turn(tab, "C")
  tab.click("Dip again")
  tab.reload()
  expect film_colors(tab) == "333 333 333" and film_open(tab) == "Sunset A 1"
  tab.click("Undo")
  expect film_open(tab) == "Sunset C 1"
  tab.click("Dip again")
  turn(tab, "B")
  expect ending(tab) == "Matched! ★★☆ 1 turn wasted, and no hint." and turns_taken(tab) == "2"
}

test "a match that's undone carries on its try, and one that's dipped again doesn't" {
  tab = open_game()
  turn(tab, "B")
  (tool, kept) = each(("Undo", "A 1"), ("Dip again", "A 0"))
  tab.click(tool)
  tab.reload()
  expect film_open(tab) == "Sunset {kept}"
  tab.click("Films")
  expect tab.is_visible("You have 3 of 54 stars.")
}

test "a damaged try gives way to a fresh dip, and costs nothing else" {
  set_time_limit(5m)
  tab = open_game()
  turn(tab, "B")
  for film in ["Undertow", "Sash"] {
    choose_film(tab, film)
    turn(tab, "C")
  }

  expect tab.stored(:local, "try/Sash") == `[{"turn":"c"}]`
  for damage in [`[{"turn":"c`, `{"turns":-1}`, `[{"turn":"f"}]`, `["hint","undo"]`] {
    tab.store(:local, "try/Sash", damage, is_heard: false)
    tab.reload()
    expect tab.name_of(css("#film")) == fresh_sash and turns_taken(tab) == "0"
    expect tab.is_disabled("Undo") and not tab.is_visible("Hint used")
    turn(tab, "C")
    tab.reload()
    expect film_open(tab) == "Sash C 1"
  }

  expect try_on(tab, "Undertow") == "Undertow C 1"
  tab.click("Films")
  expect tab.is_visible("Sunset, 3 stars")
}

test "the stars and the film that were saved before there were tries still load" {
  tab = open_blank_tab()
  tab.store(:local, "progress", `{"best":{"Sunset":3,"Rose":1},"current_level":"Sash"}`)
  tab.visit("/")
  expect tab.name_of(css("#film")) == fresh_sash
  tab.click("Films")
  expect tab.is_visible("Rose, 1 star") and tab.is_visible("You have 4 of 54 stars.")
}

test "choosing the film that's already open makes it the last opened" {
  set_time_limit(120s)
  (first, second) = (open_slow_game(), open_slow_game())
  choose_film(first, "Sash")
  turn(first, "C")
  choose_film(second, "Crown")
  choose_film(first, "Sash")
  first.reload()
  expect film_open(first) == "Sash C 1"
}

type Way = link | workshop | gallery

test "however a film is chosen, and whatever was open, it's the last opened and keeps its try" {
  set_time_limit(5m)
  tab = open_slow_game()
  (name, picture) = each(("Mine", "444 243 222"), ("Undertow", "222 444 333"))
  make_film(tab, name, picture)
  link = copy_link(tab)
  for key in ["h", "c"] { tab.press(key) }
  for way in Way.all {
    for was_open in [true, false] {
      if not was_open { choose_film(tab, "Dawn") }
      tab.store(:local, "progress", `{"current_level":"Crown"}`)
      match way {
        :link => tab.visit(link)
        :workshop => make_film(tab, name, picture)
        :gallery => choose_film(tab, name)
      }

      tab.reload()
      expect film_open(tab) == "{name} C 1" and tab.is_visible("Hint used")
    }
  }
}

test "dipping again after a match makes its film the last opened, though the match doesn't" {
  set_time_limit(120s)
  (first, second) = (open_slow_game(), open_slow_game())
  choose_film(second, "Crown")
  turn(first, "B")
  expect film_open(open_slow_game()) == "Crown A 0"
  first.click("Dip again")
  expect film_open(open_slow_game()) == "Sunset A 0"
}

test "everything is stored under the key and in the form that it always was" {
  set_time_limit(120s)
  id = "square3-aaaaaaaaa-333333333-444243222"
  tab = open_slow_game()
  turn(tab, "B")
  tab.visit("/#TmV3.{id}")
  for key in ["h", "c", "r", "z"] { tab.press(key) }
  tab.click("Mute")
  tab.click("Edit a copy")

  expect tab.stored_keys(:local).sorted()
    == ["draft", "film/{id}", "muted", "progress", "try/Sunset", "try/{id}"]
  expect tab.stored(:local, "progress") == `{"best":{"Sunset":3},"current_level":"` + id + `"}`
  expect tab.stored(:local, "try/Sunset") == `[{"turn":"b"}]`
  expect tab.stored(:local, "try/{id}") == `["hint",{"turn":"c"},"dip_again","undo"]`
  expect tab.stored(:local, "muted") == "true"
  expect tab.stored(:local, "draft")
    == `{"frame":"square3","pools":[0,0,0,0,0,0,0,0,0],`
      + `"dip":[3,3,3,3,3,3,3,3,3],"picture":[4,4,4,2,4,3,2,2,2]}`
  label = tab.stored(:local, "film/{id}") else panic("the film is saved")
  saved_at = label.strip_prefix(`{"name":"New","saved_at":"`)?.strip_suffix(`"}`)
  expect saved_at is some(moment) and time.parse(moment) is not none
}

// What tabs see of each other's changes, while there's room to save them.
import test_tabs { wait }
import ./collecting {
  film_removed, id_of_one, id_of_three, id_of_two, is_asking, label_text, listed, open_question,
  open_with_three_films, own_films, question_about_two, remove_film,
}
import ./making { draft_shown, draw, make_film, open_workshop, save_as, undo_in_workshop }
import ./playing { choose_film, film_open, open_game, open_slow_game, star_total, try_on, turn }

with test_tabs

test "two tabs keep each other's tries" {
  set_time_limit(5m)
  (first, second) = (open_game(), open_game())
  choose_film(first, "Sash")
  turn(first, "C")
  choose_film(second, "Undertow")
  turn(second, "C")
  turn(first, "D")
  for tab in [open_game(), first, second] {
    expect ["Sash", "Undertow"].map(film => try_on(tab, film)) == ["Sash D 2", "Undertow C 1"]
  }
}

test "of two tabs on one film, the last to change it is kept" {
  set_time_limit(5m)
  (first, second) = (open_game(), open_game())
  turn(first, "DA")
  turn(second, "C")
  expect film_open(first) == "Sunset A 2"

  // Neither a key that does nothing nor leaving the film is a change.
  first.press("a")
  choose_film(first, each("Sunset", "Jewel"))
  expect try_on(first, "Sunset") == "Sunset C 1"
  expect film_open(open_game()) == "Sunset C 1"
}

test "a tab that slept through others' changes neither erases them nor misses them" {
  set_time_limit(120s)
  tab = open_game()
  tab.hide()
  for film in ["Sash", "Undertow"] {
    tab.store(:local, "try/{film}", `[{"turn":"c"}]`, is_heard: false)
  }

  tab.show()
  turn(tab, "D")
  expect ["Sash", "Undertow"].map(film => try_on(tab, film)) == ["Sash C 1", "Undertow C 1"]
}

test "two tabs each keep their own film, and pool their stars" {
  set_time_limit(120s)
  (first, second) = (open_game(), open_game())
  choose_film(second, "Daisy")
  turn(second, "C")
  turn(first, "B")
  turn(second, "F")
  first.click("Films")
  expect first.is_visible("You have 6 of 54 stars.")
}

test "a star outlasts the save of a tab that hadn't heard of it yet" {
  tab = open_game()
  tab.press("b")
  tab.store(:local, "progress", `{"best":{"Rose":2},"current_level":"Sash"}`)
  tab.reload()
  expect star_total(tab) == "You have 5 of 54 stars." and tab.is_visible("Film 6 of 18")
}

test "of two tabs' drafts, the last changed is kept" {
  set_time_limit(5m)
  (first, second) = (open_workshop(), open_workshop())
  draw(second, "picture", "444 333 333")
  draw(first, "picture", "222 333 333")
  expect second.is_disabled(undo_in_workshop) and first.is_enabled(undo_in_workshop)
  second.reload()
  second.click("Make a film")
  expect draft_shown(second) == "aaaaaaaaa 333333333 222333333"
}

test "tabs keep each other's films, and damage to one film costs no other" {
  set_time_limit(5m)
  (first, second) = (open_slow_game(), open_slow_game())
  make_film(first, "One", "444 243 222")
  make_film(second, "Two", "222 344 343")
  expect own_films(first) == ["One, 0 stars", "Two, 0 stars"]
  first.close()
  second.close()
  third = open_slow_game()
  expect own_films(third) == ["One, 0 stars", "Two, 0 stars"]
  choose_film(third, "Two")
  turn(third, "CDBA")
  for damage in [`{"name":"On`, "", label_text(""), label_text("a".repeat(25))] {
    third.store(:local, "film/{id_of_one}", damage, is_heard: false)
    third.reload()
    expect own_films(third) == ["Two, 3 stars"]
  }
}

test "two tabs that save before hearing of each other both keep their films" {
  set_time_limit(120s)
  tab = open_workshop()
  draw(tab, "picture", "444 243 222")
  tab.store(:local, "film/{id_of_two}", label_text("Theirs"), is_heard: false)
  save_as(tab, "Mine")
  tab.reload()
  expect own_films(tab) == ["Theirs, 0 stars", "Mine, 0 stars"]
}

test "a tab that slept finds the films that were saved meanwhile, and their tries" {
  set_time_limit(120s)
  tab = open_slow_game()
  tab.hide()
  tab.store(:local, "film/{id_of_one}", label_text("Theirs"), is_heard: false)
  tab.store(:local, "try/{id_of_one}", `[{"turn":"c"}]`, is_heard: false)
  tab.show()
  choose_film(tab, "Theirs")
  expect film_open(tab) == "Theirs C 1"
}

test "another tab that has the film open moves on, and closes its question" {
  set_time_limit(5m)
  first = open_with_three_films()
  choose_film(first, "Two")
  second = open_slow_game()
  open_question(second)
  expect second.is_visible(question_about_two)
  remove_film(first, "Two")
  for tab in [first, second] { expect film_open(tab) == "Three A 0" and not is_asking(tab) }
  turn(second, "B")
  for tab in [first, second] {
    tab.reload()
    expect listed(tab) == ["1. One", "2. Three"]
  }
}

test "two tabs that are asking about different films each remove their own" {
  set_time_limit(5m)
  first = open_with_three_films()
  second = open_slow_game()
  choose_film(second, "Two")
  open_question(second)
  remove_film(first, "One")
  expect second.is_visible(question_about_two) and second.is_visible("Your film 1 of 2")
  second.click("Remove")
  for tab in [first, second] {
    expect film_open(tab) == "Three A 0" and listed(tab) == ["1. Three"]
  }
}

test "a tab that slept moves on past every removed film, to the try that was kept meanwhile" {
  set_time_limit(5m)
  tab = open_with_three_films()
  choose_film(tab, "One")
  open_question(tab)
  tab.hide()
  tab.store(:local, "try/{id_of_three}", `[{"turn":"b"}]`, is_heard: false)
  for id in [id_of_one, id_of_two] { tab.store(:local, "film/{id}", none, is_heard: false) }
  tab.show()
  wait(10ms)
  expect film_open(tab) == "Three B 1" and not is_asking(tab) and listed(tab) == ["1. Three"]
}

test "an answer that comes before news of another tab's removal removes nothing else" {
  set_time_limit(5m)
  tab = open_with_three_films()
  choose_film(tab, "Two")
  open_question(tab)
  is_saved_again = each(false, true)
  label = `{"name":"Second","saved_at":"2030-01-01T00:00:00.000Z"}`
  tab.store(:local, "film/{id_of_two}", if is_saved_again { label } else { none }, is_heard: false)
  tab.click("Remove")
  expect not tab.is_visible(film_removed)
  expect film_open(tab) == if is_saved_again { "Second A 0" } else { "Three A 0" }
  for _ in 0..2 {
    expect listed(tab).join(" ")
      == "1. One 2. Three{if is_saved_again { " 3. Second" } else { "" }}"
    tab.reload()
  }
}

test "a tab that removed a film doesn't undo what another tab has played on it since" {
  set_time_limit(5m)
  tab = open_slow_game()
  make_film(tab, "One", "444 243 222")
  label = tab.stored(:local, "film/{id_of_one}")
  turn(tab, "C")
  remove_film(tab, "One")
  tab.hide()
  tab.store(:local, "film/{id_of_one}", label, is_heard: false)
  tab.store(:local, "try/{id_of_one}", `[{"turn":"c"},{"turn":"d"}]`, is_heard: false)
  tab.show()
  wait(10ms)
  choose_film(tab, "One")
  expect film_open(tab) == "One D 2"
}

import test_tabs { BrowserTab, becomes_true, css, role, wait }
import ./collecting {
  already_here, copy_link, open_as_friend, open_question, own_films, remove_film,
}
import ./making { draft_shown, make_film }
import ./playing { choose_film, film_open, open_slow_game, turn }

with test_tabs

const question = "Remove “Two”?"
const removed = "Film removed."
const all_three: List<Text> = ["1. One", "2. Two", "3. Three"]
const id_of_one = "square3-aaaaaaaaa-333333333-444243222"
const id_of_two = "square3-aaaaaaaaa-333333333-222344343"
const id_of_three = "square3-aaaaaaaaa-333333333-444333222"

fn open_with_three_films() -> BrowserTab {
  tab = open_slow_game()
  make_film(tab, "One", "444 243 222")
  make_film(tab, "Two", "222 344 343")
  make_film(tab, "Three", "444 333 222")
  tab
}

fn listed(tab: BrowserTab) -> List<Text> {
  tab.click("Films")
  names = tab.texts(css("#own .name"))
  tab.click("Close")
  names
}

fn is_asking(tab: BrowserTab) -> Bool { tab.count(css("dialog.confirm")) > 0 }

test "only your films offer Remove film, and Keep, Escape or a double click removes nothing" {
  set_time_limit(5m)
  tab = open_with_three_films()
  choose_film(tab, "Sash")
  expect not tab.is_visible("Remove film")
  choose_film(tab, "Two")
  for is_escaped in [false, true] {
    open_question(tab)
    expect is_asking(tab) and tab.is_visible(question)
    if is_escaped { tab.press("escape") } else { tab.click("Keep") }
    expect not is_asking(tab) and film_open(tab) == "Two A 0" and listed(tab) == all_three
  }

  tab.double_click("Remove film")
  expect tab.is_visible(question) and not tab.is_visible(removed)
  tab.reload()
  expect listed(tab) == all_three
}

test "removing a film opens the next with its try, and the numbers close up" {
  set_time_limit(5m)
  tab = open_with_three_films()
  turn(tab, "B")
  remove_film(tab, "Two")
  expect tab.is_visible(removed)
  for _ in 0..2 {
    expect film_open(tab) == "Three B 1" and tab.is_visible("Your film 2 of 2")
    expect listed(tab) == ["1. One", "2. Three"]
    tab.reload()
  }
}

test "removing the last film opens the one before, or Sunset, and leaves the draft" {
  set_time_limit(5m)
  tab = open_with_three_films()
  for opened in ["Two", "One", "Sunset"] {
    open_question(tab)
    tab.click("Remove")
    expect film_open(tab) == "{opened} A 0"
  }

  tab.reload()
  expect film_open(tab) == "Sunset A 0"
  tab.click("Films")
  expect tab.count(css(".films button")) == 18
  expect tab.is_visible("There are none yet. Make a film, or open a friend's link.")
  tab.click("Close")
  tab.click("Make a film")
  expect draft_shown(tab) == "aaaaaaaaa 333333333 444333222"
}

test "a film can be removed while storage is full" {
  set_time_limit(5m)
  tab = open_with_three_films()
  tab.set_storage_full(true)
  remove_film(tab, "One")
  expect tab.is_visible(removed) and film_open(tab) == "Two A 0"
  tab.reload()
  expect listed(tab) == ["1. Two", "2. Three"]
}

test "a removed film that had no room isn't saved once there's room" {
  set_time_limit(5m)
  tab = open_slow_game()
  tab.set_storage_full(true)
  make_film(tab, "One", "444 243 222")
  remove_film(tab, "One")
  tab.set_storage_full(false)
  tab.press("c")
  tab.reload()
  expect film_open(tab) == "Sunset C 1" and listed(tab).is_empty()
}

test "a film with the longest name can be removed at 320 px, by finger or by keys" {
  set_time_limit(5m)
  tab = open_slow_game()
  make_film(tab, "W".repeat(24), "444 243 222")
  tab.resize(320, 568)
  expect not tab.overflows_horizontally(css("html, .remove"))
  uses_keys = each(false, true)
  if uses_keys { tab.press_in("Remove film", "enter") } else { tab.tap("Remove film") }
  wait(600ms)
  expect not tab.overflows_horizontally(css("html, dialog, dialog h2"))
  if uses_keys {
    expect tab.is_focused("Keep")
    tab.press("tab")
    tab.press("enter")
  } else {
    tab.tap("Remove")
  }

  // The button that had the focus has gone, but the keys still play.
  tab.press("b")
  expect tab.is_visible(removed) and film_open(tab) == "Sunset B 1"
}

test "another tab that has the film open moves on, and closes its question" {
  set_time_limit(5m)
  first = open_with_three_films()
  choose_film(first, "Two")
  second = open_slow_game()
  open_question(second)
  expect second.is_visible(question)
  remove_film(first, "Two")
  for tab in [first, second] { expect film_open(tab) == "Three A 0" and not is_asking(tab) }
  turn(second, "B")
  for tab in [first, second] {
    tab.reload()
    expect listed(tab) == ["1. One", "2. Three"]
  }
}

test "two tabs that are asking about different films each remove their own" {
  set_time_limit(5m)
  first = open_with_three_films()
  second = open_slow_game()
  choose_film(second, "Two")
  open_question(second)
  remove_film(first, "One")
  expect second.is_visible(question) and second.is_visible("Your film 1 of 2")
  second.click("Remove")
  for tab in [first, second] {
    expect film_open(tab) == "Three A 0" and listed(tab) == ["1. Three"]
  }
}

test "a tab that slept moves on past every removed film, to the try that was kept meanwhile" {
  set_time_limit(5m)
  tab = open_with_three_films()
  choose_film(tab, "One")
  open_question(tab)
  tab.hide()
  tab.store(:local, "try/{id_of_three}", `[{"turn":"b"}]`, is_heard: false)
  for id in [id_of_one, id_of_two] { tab.store(:local, "film/{id}", none, is_heard: false) }
  tab.show()
  wait(10ms)
  expect film_open(tab) == "Three B 1" and not is_asking(tab) and listed(tab) == ["1. Three"]
}

test "an answer that comes before news of another tab's removal removes nothing else" {
  set_time_limit(5m)
  tab = open_with_three_films()
  choose_film(tab, "Two")
  open_question(tab)
  is_saved_again = each(false, true)
  label = `{"name":"Second","saved_at":"2030-01-01T00:00:00.000Z"}`
  tab.store(:local, "film/{id_of_two}", if is_saved_again { label } else { none }, is_heard: false)
  tab.click("Remove")
  expect not tab.is_visible(removed)
  expect film_open(tab) == if is_saved_again { "Second A 0" } else { "Three A 0" }
  for _ in 0..2 {
    expect listed(tab).join(" ")
      == "1. One 2. Three{if is_saved_again { " 3. Second" } else { "" }}"
    tab.reload()
  }
}

test "a removed film's link still works, and it comes back last, by the name that it comes with" {
  set_time_limit(5m)
  tab = open_with_three_films()
  choose_film(tab, "One")
  link = copy_link(tab)
  remove_film(tab, "One")
  friend = open_as_friend(link)
  expect film_open(friend) == "One A 0" and friend.texts(css(".counts dd"))[2] == "3"
  friend.close()
  tab.visit(link)
  expect film_open(tab) == "One A 0" and not tab.is_visible(already_here)
  expect listed(tab) == ["1. Two", "2. Three", "3. One"]
  remove_film(tab, "Two")
  make_film(tab, "Second", "222 344 343")
  expect not tab.is_visible(already_here)
  for _ in 0..2 {
    expect listed(tab) == ["1. Three", "2. One", "3. Second"]
    tab.reload()
  }

  // A link closes the question, as it does any dialog, even if it's to the same film.
  choose_film(tab, "One")
  open_question(tab)
  tab.visit(link)
  expect tab.is_visible(already_here) and not is_asking(tab)
}

test "a removed film's stars aren't counted, but come back with it, as does its try" {
  set_time_limit(5m)
  tab = open_with_three_films()
  choose_film(tab, "One")
  turn(tab, "CDB")
  tab.click("Undo")
  remove_film(tab, "One")
  tab.reload()
  tab.click("Films")
  expect tab.is_visible("Your films have 0 of 6 stars.")
  tab.click("Close")
  make_film(tab, "Again", "444 243 222")
  expect film_open(tab) == "Again D 3" and own_films(tab)[2] == "Again, 3 stars, in progress"
}

test "a tab that removed a film doesn't undo what another tab has played on it since" {
  set_time_limit(5m)
  tab = open_slow_game()
  make_film(tab, "One", "444 243 222")
  label = tab.stored(:local, "film/{id_of_one}")
  turn(tab, "C")
  remove_film(tab, "One")
  tab.hide()
  tab.store(:local, "film/{id_of_one}", label, is_heard: false)
  tab.store(:local, "try/{id_of_one}", `[{"turn":"c"},{"turn":"d"}]`, is_heard: false)
  tab.show()
  wait(10ms)
  choose_film(tab, "One")
  expect film_open(tab) == "One D 2"
}

test "a film that had no room in two tabs goes from both, and neither saves it later" {
  set_time_limit(5m)
  (first, second) = (open_slow_game(), open_slow_game())
  for tab in [first, second] {
    tab.set_storage_full(true)
    make_film(tab, "One", "444 243 222")
    make_film(tab, "Two", "222 344 343")
  }

  open_question(second)
  remove_film(first, "Two")
  expect becomes_true(5s, () => film_open(second) == "One A 0") and not is_asking(second)
  for tab in [first, second] { tab.set_storage_full(false) }
  for tab in [second, first] {
    tab.press("c")
    tab.reload()
    expect listed(tab) == ["1. One"]
  }
}

test "a film that had no room here isn't saved after another tab has saved and removed it" {
  set_time_limit(5m)
  tab = open_slow_game()
  tab.set_storage_full(true)
  make_film(tab, "Two", "222 344 343")
  tab.set_storage_full(false)
  tab.store(:local, "film/{id_of_two}", `{"name":"Two","saved_at":"2030-01-01T00:00:00.000Z"}`)
  tab.store(:local, "film/{id_of_two}", none)
  tab.press("c")
  tab.reload()
  expect film_open(tab) == "Sunset C 1" and listed(tab).is_empty()
}

test "the help explains removing" {
  tab = open_slow_game()
  tab.click("How to play")
  expect tab.has_text(role(:dialog), "press “Remove film” to take it out of the gallery")
}

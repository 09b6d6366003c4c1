// A tab that has had no room follows the same rules as any other.
import test_tabs { becomes_true }
import ./making { shown_in, undo_in_workshop }
import ./playing { choose_film, film_open, open_slow_game, press_keys, shows_notice, star_total }

with test_tabs

test "a draft that had no room gives way to another tab's later one, and so does its Undo" {
  set_time_limit(5m)
  (first, second) = (open_slow_game(), open_slow_game())
  first.set_storage_full(true)
  first.click("Edit a copy")
  expect shows_notice(first)
  first.set_storage_full(false)
  choose_film(second, "Dawn")
  second.click("Edit a copy")
  for tab in [first, second] { expect shown_in(tab, "dip") == "223414354" }
  expect first.is_disabled(undo_in_workshop) and not shows_notice(first)
}

test "a try that had no room gives way to another tab's later one" {
  set_time_limit(5m)
  first = open_slow_game()
  choose_film(first, "Sash")
  second = open_slow_game()
  first.set_storage_full(true)
  first.press("b")
  first.set_storage_full(false)
  press_keys(second, "czczh")
  for film in ["Dawn", "Sash"] { choose_film(first, film) }
  for _ in 0..2 {
    expect film_open(first) == "Sash A 2" and first.is_visible("Hint used")
    first.reload()
  }
}

test "a tab that had no room for the film it opened has others' stars, and loses its notice" {
  set_time_limit(5m)
  (first, second) = (open_slow_game(), open_slow_game())
  first.set_storage_full(true)
  choose_film(first, "Sash")
  expect shows_notice(first)
  first.set_storage_full(false)
  second.press("b")
  choose_film(first, "Daisy")
  first.press("b")
  expect star_total(first) == "You have 3 of 54 stars." and not shows_notice(first)
  first.reload()
  expect film_open(first) == "Daisy B 1"
}

test "if neither tab has room, both hold the later draft, and either can save it" {
  set_time_limit(5m)
  (first, second) = (open_slow_game(), open_slow_game())
  for tab in [first, second] { tab.set_storage_full(true) }
  first.click("Edit a copy")
  choose_film(second, "Dawn")
  second.click("Edit a copy")
  expect becomes_true(5s, () => shown_in(first, "dip") == "223414354")
  expect first.is_disabled(undo_in_workshop) and shows_notice(first)
  second.close()
  first.set_storage_full(false)
  first.press("escape")
  first.press("c")
  first.reload()
  first.click("Make a film")
  expect shown_in(first, "dip") == "223414354"
}

test "a held try gives way to a change that went unheard, but not to damage or an emptied key" {
  set_time_limit(5m)
  (text, kept): (Text?, Text) = each(
    (`[{"turn":"d"},"undo"]`, "Sunset A 1"),
    (`[{"turn":"d`, "Sunset C 2"),
    (none, "Sunset C 2"),
  )
  tab = open_slow_game()
  tab.press("d")
  tab.set_storage_full(true)
  tab.press("c")
  choose_film(tab, "Sash")
  tab.set_storage_full(false)
  tab.store(:local, "try/Sunset", text, is_heard: false)
  tab.press("c")
  tab.reload()
  choose_film(tab, "Sunset")
  expect film_open(tab) == kept
}

test "the notice stays until the last thing that's held is saved or gives way" {
  set_time_limit(120s)
  tab = open_slow_game()
  tab.set_storage_full(true)
  for their_try in [`["hint"]`, `[{"turn":"d"}]`] {
    tab.click("Mute")
    press_keys(tab, "cz")
    tab.store(:local, "try/Sunset", their_try)
    expect shows_notice(tab)
    tab.click("Unmute")
    expect not shows_notice(tab)
  }
}

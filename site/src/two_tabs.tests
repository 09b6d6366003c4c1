// A tab that has had no room follows the same rules as any other.
import test_tabs { BrowserTab, css }
import ./full_storage { shows_notice }
import ./making { film_open, open_slow_game, shown_in }
import ./screen { choose_film }

with test_tabs

const undo_in_workshop = css(".verdict button")

fn press_keys(tab: BrowserTab, keys: Str) {
  for key in keys.chars { tab.press("{key}") }
}

fn star_total(tab: BrowserTab) -> Text {
  tab.press("g")
  total = tab.texts(css("dialog > p"))[0]
  tab.press("escape")
  total
}

test "a draft that had no room gives way to another tab's later one, and so does its Undo" {
  set_time_limit(5m)
  (first, second) = (open_slow_game(), open_slow_game())
  first.set_storage_full(true)
  first.click("Edit a copy")
  expect shows_notice(first)
  first.set_storage_full(false)
  choose_film(second, "Dawn")
  second.click("Edit a copy")
  for tab in [first, second] { expect shown_in(tab, "dip") == "223414354" }
  expect first.is_disabled(undo_in_workshop) and not shows_notice(first)
}

test "a try that had no room gives way to another tab's later one" {
  set_time_limit(5m)
  first = open_slow_game()
  choose_film(first, "Sash")
  second = open_slow_game()
  first.set_storage_full(true)
  first.press("b")
  first.set_storage_full(false)
  press_keys(second, "czczh")
  for film in ["Dawn", "Sash"] { choose_film(first, film) }
  for _ in 0..2 {
    expect film_open(first) == "Sash A 2" and first.is_visible("Hint used")
    first.reload()
  }
}

test "a tab that had no room for the film it opened has others' stars, and loses its notice" {
  set_time_limit(5m)
  (first, second) = (open_slow_game(), open_slow_game())
  first.set_storage_full(true)
  choose_film(first, "Sash")
  expect shows_notice(first)
  first.set_storage_full(false)
  second.press("b")
  choose_film(first, "Daisy")
  first.press("b")
  expect star_total(first) == "You have 3 of 54 stars." and not shows_notice(first)
  first.reload()
  expect film_open(first) == "Daisy B 1"
}

import test_tabs { css, wait }
import ./collecting {
  already_here, copy_link, film_removed, is_asking, listed, open_as_friend, open_question,
  open_with_three_films, own_films, question_about_two, remove_film,
}
import ./making { draft_shown, make_film }
import ./playing { choose_film, film_open, open_slow_game, turn }

with test_tabs

const all_three: List<Text> = ["1. One", "2. Two", "3. Three"]

test "only your films offer Remove film, and Keep or Escape removes nothing" {
  set_time_limit(5m)
  tab = open_with_three_films()
  choose_film(tab, "Sash")
  expect not tab.is_visible("Remove film")
  choose_film(tab, "Two")
  for is_escaped in [false, true] {
    open_question(tab)
    expect is_asking(tab) and tab.is_visible(question_about_two)
    if is_escaped { tab.press("escape") } else { tab.click("Keep") }
    expect not is_asking(tab) and film_open(tab) == "Two A 0" and listed(tab) == all_three
  }

  tab.reload()
  expect listed(tab) == all_three
}

test "removing a film opens the next with its try, and the numbers close up" {
  set_time_limit(5m)
  tab = open_with_three_films()
  turn(tab, "B")
  remove_film(tab, "Two")
  expect tab.is_visible(film_removed)
  for _ in 0..2 {
    expect film_open(tab) == "Three B 1" and tab.is_visible("Your film 2 of 2")
    expect listed(tab) == ["1. One", "2. Three"]
    tab.reload()
  }
}

test "removing the last film opens the one before, or Sunset, and leaves the draft" {
  set_time_limit(5m)
  tab = open_with_three_films()
  for opened in ["Two", "One", "Sunset"] {
    open_question(tab)
    tab.click("Remove")
    expect film_open(tab) == "{opened} A 0"
  }

  tab.reload()
  expect film_open(tab) == "Sunset A 0"
  tab.click("Films")
  expect tab.count(css(".films button")) == 18
  expect tab.is_visible("There are none yet. Make a film, or open a friend's link.")
  tab.click("Close")
  tab.click("Make a film")
  expect draft_shown(tab) == "aaaaaaaaa 333333333 444333222"
}

test "a film with the longest name can be removed at 320 px, by finger or by keys" {
  set_time_limit(5m)
  tab = open_slow_game()
  make_film(tab, "W".repeat(24), "444 243 222")
  tab.resize(320, 568)
  expect not tab.overflows_horizontally(css("html, .remove"))
  uses_keys = each(false, true)
  if uses_keys { tab.press_in("Remove film", "enter") } else { tab.tap("Remove film") }
  wait(600ms)
  expect not tab.overflows_horizontally(css("html, dialog, dialog h2"))
  if uses_keys {
    expect tab.is_focused("Keep")
    tab.press("tab")
    tab.press("enter")
  } else {
    tab.tap("Remove")
  }

  // The button that had the focus has gone, but the keys still play.
  tab.press("b")
  expect tab.is_visible(film_removed) and film_open(tab) == "Sunset B 1"
}

test "a removed film's link still works, and it comes back last, by the name that it comes with" {
  set_time_limit(5m)
  tab = open_with_three_films()
  choose_film(tab, "One")
  link = copy_link(tab)
  remove_film(tab, "One")
  friend = open_as_friend(link)
  expect film_open(friend) == "One A 0" and friend.texts(css(".counts dd"))[2] == "3"
  friend.close()
  tab.visit(link)
  expect film_open(tab) == "One A 0" and not tab.is_visible(already_here)
  expect listed(tab) == ["1. Two", "2. Three", "3. One"]
  remove_film(tab, "Two")
  make_film(tab, "Second", "222 344 343")
  expect not tab.is_visible(already_here)
  for _ in 0..2 {
    expect listed(tab) == ["1. Three", "2. One", "3. Second"]
    tab.reload()
  }

  // A link closes the question, as it does any dialog, even if it's to the same film.
  choose_film(tab, "One")
  open_question(tab)
  tab.visit(link)
  expect tab.is_visible(already_here) and not is_asking(tab)
}

test "a removed film's stars aren't counted, but come back with it, as does its try" {
  set_time_limit(5m)
  tab = open_with_three_films()
  choose_film(tab, "One")
  turn(tab, "CDB")
  tab.click("Undo")
  remove_film(tab, "One")
  tab.reload()
  tab.click("Films")
  expect tab.is_visible("Your films have 0 of 6 stars.")
  tab.click("Close")
  make_film(tab, "Again", "444 243 222")
  expect film_open(tab) == "Again D 3" and own_films(tab)[2] == "Again, 3 stars, in progress"
}

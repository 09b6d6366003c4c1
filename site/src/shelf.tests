import test_tabs { css, wait }
import ./making {
  draw, ending, film_open, make_film, open_slow_game, open_workshop, own_film, own_films, save_as,
  search_for, verdict_shown,
}
import ./screen { choose_film, turn }

with test_tabs

const three_stars = "Matched! ★★★ No turn wasted, and no hint."
const already_here = "You already have this film."

test "a draft with no par can't be saved, and nor can an empty or a long name" {
  set_time_limit(120s)
  tab = open_workshop()
  for picture in ["333 333 333", "233 333 333", "243 444 222"] {
    draw(tab, "picture", picture)
    tab.type("Name", "Mine")
    tab.press("enter")
    expect tab.is_disabled("Save") and tab.is_visible("Saving needs a par.")
  }

  draw(tab, "picture", "444 243 222")
  for name in ["", "   ", "a".repeat(25)] {
    save_as(tab, name)
    expect tab.is_visible("A name needs 1 to 24 characters.")
  }

  save_as(tab, " {"W".repeat(24)} ")
  expect own_films(tab) == ["{"W".repeat(24)}, 0 stars"]
  tab.resize(320, 640)
  expect not tab.overflows_horizontally(css("html, .heading, .name"))
  tab.click("Films")
  expect not tab.overflows_horizontally(css("html, dialog, .films, .films button, .name"))
}

test "films that share a name keep their own tries and stars, apart from the 54" {
  set_time_limit(5m)
  tab = open_slow_game()
  choose_film(tab, "Sash")
  turn(tab, "C")
  make_film(tab, "  Sash ", "444 243 222")
  expect film_open(tab) == "Sash A 0" and tab.texts(css(".counts dd"))[2] == "3"
  turn(tab, "C")
  make_film(tab, "Sash", "222 344 343")
  turn(tab, "CD")
  tab.reload()
  expect film_open(tab) == "Sash D 2" and tab.is_visible("Your film 2 of 2")
  turn(tab, "BA")
  expect ending(tab) == three_stars
  expect own_films(tab) == ["Sash, 0 stars, in progress", "Sash, 3 stars"]
  tab.click("See all films")
  expect tab.is_visible("You have 0 of 54 stars.")
  expect tab.is_visible("Your films have 3 of 6 stars.")
  tab.click(own_film(0))
  expect film_open(tab) == "Sash C 1" and tab.is_visible("Your film 1 of 2")
  tab.click("Films")
  tab.click(css("dialog > .films button[aria-label='Sash, 0 stars, in progress']"))
  expect film_open(tab) == "Sash C 1" and tab.is_visible("Film 6 of 18")
}

test "Next film stays within each list" {
  set_time_limit(5m)
  tab = open_slow_game()
  make_film(tab, "First", "444 243 222")
  make_film(tab, "Second", "222 344 343")
  choose_film(tab, "First")
  turn(tab, "CDB")
  expect ending(tab) == three_stars
  tab.click("Next film")
  expect film_open(tab) == "Second A 0"
  choose_film(tab, "Crown")
  turn(tab, "DBDBAC")
  expect ending(tab) == three_stars and tab.is_visible("See all films")
}

test "saving a film that's already here opens it, but other threads make another film" {
  set_time_limit(5m)
  tab = open_slow_game()
  choose_film(tab, "Undertow")
  turn(tab, "C")
  choose_film(tab, "Dawn")
  make_film(tab, "Mine", "222 444 333")
  expect tab.is_visible(already_here) and film_open(tab) == "Undertow C 1"
  expect own_films(tab).is_empty()
  wait(11s)
  tab.click("Make a film")
  draw(tab, "pools", "baa baa baa")
  expect verdict_shown(tab) == "Par 2."
  save_as(tab, "Mine")
  expect not tab.has_text(css("body"), already_here) and film_open(tab) == "Mine A 0"
  turn(tab, "C")

  // These are the same threads, by other letters.
  tab.click("Make a film")
  draw(tab, "pools", "axx axx axx")
  save_as(tab, "Renamed")
  expect tab.is_visible(already_here) and film_open(tab) == "Mine C 1"
  tab.reload()
  expect own_films(tab) == ["Mine, 0 stars, in progress"]
}

test "the hints match a film with a found dip in its par" {
  set_time_limit(5m)
  tab = open_slow_game()
  choose_film(tab, "Daisy")
  tab.click("Edit a copy")
  expect search_for(tab, 5) == ""
  tab.click(css(".verdict button"))
  expect search_for(tab, 5) == ""
  save_as(tab, "Long daisy")
  for _ in 0..5 {
    tab.click("Hint")
    turn(tab, tab.texts(css(".advice"))[0].words().list()[2])
  }

  expect ending(tab) == "Matched! ★★☆ No turn wasted, with a hint."
}

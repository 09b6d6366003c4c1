import test_tabs { css, wait }
import ./collecting { already_here, id_of_one, id_of_two, label_text, own_film, own_films }
import ./finder { find_dip }
import ./helpers { random_design }
import ./making {
  draw, make_film, open_workshop, save_as, search_for, undo_in_workshop, verdict_shown,
}
import ./playing { choose_film, ending, film_open, open_slow_game, turn }

with test_tabs

const three_stars = "Matched! ★★★ No turn wasted, and no hint."

test "a draft with no par can't be saved, and nor can an empty or a long name" {
  set_time_limit(120s)
  tab = open_workshop()
  for picture in ["333 333 333", "233 333 333", "243 444 222"] {
    draw(tab, "picture", picture)
    tab.type("Name", "Mine")
    tab.press("enter")
    expect tab.is_disabled("Save") and tab.is_visible("Saving needs a par.")
  }

  draw(tab, "picture", "444 243 222")
  for name in ["", "   ", "a".repeat(25)] {
    save_as(tab, name)
    expect tab.is_visible("A name needs 1 to 24 characters.")
  }

  save_as(tab, " {"W".repeat(24)} ")
  expect own_films(tab) == ["{"W".repeat(24)}, 0 stars"]
  tab.resize(320, 640)
  expect not tab.overflows_horizontally(css("html, .heading, .name"))
  tab.click("Films")
  expect not tab.overflows_horizontally(css("html, dialog, .films, .films button, .name"))
}

test "films that share a name keep their own tries and stars, apart from the 54" {
  set_time_limit(5m)
  tab = open_slow_game()
  choose_film(tab, "Sash")
  turn(tab, "C")
  make_film(tab, "  Sash ", "444 243 222")
  expect film_open(tab) == "Sash A 0" and tab.texts(css(".counts dd"))[2] == "3"
  turn(tab, "C")
  make_film(tab, "Sash", "222 344 343")
  turn(tab, "CD")
  tab.reload()
  expect film_open(tab) == "Sash D 2" and tab.is_visible("Your film 2 of 2")
  turn(tab, "BA")
  expect ending(tab, after: 6s) == three_stars
  expect own_films(tab) == ["Sash, 0 stars, in progress", "Sash, 3 stars"]
  tab.click("See all films")
  expect tab.is_visible("You have 0 of 54 stars.")
  expect tab.is_visible("Your films have 3 of 6 stars.")
  tab.click(own_film(0))
  expect film_open(tab) == "Sash C 1" and tab.is_visible("Your film 1 of 2")
  tab.click("Films")
  tab.click(css("dialog > .films button[aria-label='Sash, 0 stars, in progress']"))
  expect film_open(tab) == "Sash C 1" and tab.is_visible("Film 6 of 18")
}

test "Next film stays within each list" {
  set_time_limit(5m)
  tab = open_slow_game()
  make_film(tab, "First", "444 243 222")
  make_film(tab, "Second", "222 344 343")
  choose_film(tab, "First")
  turn(tab, "CDB")
  expect ending(tab, after: 6s) == three_stars
  tab.click("Next film")
  expect film_open(tab) == "Second A 0"
  choose_film(tab, "Crown")
  turn(tab, "DBDBAC")
  expect ending(tab, after: 6s) == three_stars and tab.is_visible("See all films")
}

test "saving a film that's already here opens it, but other threads make another film" {
  set_time_limit(5m)
  tab = open_slow_game()
  choose_film(tab, "Undertow")
  turn(tab, "C")
  choose_film(tab, "Dawn")
  make_film(tab, "Mine", "222 444 333")
  expect tab.is_visible(already_here) and film_open(tab) == "Undertow C 1"
  expect own_films(tab).is_empty()
  wait(11s)
  tab.click("Make a film")
  draw(tab, "pools", "baa baa baa")
  expect verdict_shown(tab) == "Par 2."
  save_as(tab, "Mine")
  expect not tab.has_text(css("body"), already_here) and film_open(tab) == "Mine A 0"
  turn(tab, "C")

  // These are the same threads, by other letters.
  tab.click("Make a film")
  draw(tab, "pools", "axx axx axx")
  save_as(tab, "Renamed")
  expect tab.is_visible(already_here) and film_open(tab) == "Mine C 1"
  tab.reload()
  expect own_films(tab) == ["Mine, 0 stars, in progress"]
}

test "the hints match a film with a found dip in its par" {
  set_time_limit(5m)
  tab = open_slow_game()
  choose_film(tab, "Daisy")
  tab.click("Edit a copy")
  expect search_for(tab, 5) == ""
  tab.click(undo_in_workshop)
  expect search_for(tab, 5) == ""
  save_as(tab, "Long daisy")
  for _ in 0..5 {
    tab.click("Hint")
    turn(tab, tab.texts(css(".advice"))[0].words().list()[2])
  }

  expect ending(tab, after: 6s) == "Matched! ★★☆ No turn wasted, with a hint."
}

test "a stored film that the workshop couldn't have saved isn't listed" {
  set_time_limit(120s)
  tab = open_slow_game()
  for design in [
    "aaaaaaaaa-333333333-243444222", "aaaaaaaaa-333333333-333333333",
    "aaaaaaaaa-333333333-222444333", "bbbbbbbbb-333333333-444243222", "aaaaaaaaa-333333333-4442",
  ] {
    tab.store(:local, "film/square3-{design}", label_text("Forged"))
  }

  tab.store(:local, "film/{id_of_two}", label_text("Sound"))
  tab.reload()
  expect own_films(tab) == ["Sound, 0 stars"]
}

test "a damaged film that's saved again has its try and its stars back" {
  set_time_limit(5m)
  tab = open_slow_game()
  make_film(tab, "One", "444 243 222")
  turn(tab, "CDB")
  tab.click("Undo")
  tab.store(:local, "film/{id_of_one}", "?")
  is_reloaded = each(true, false)
  if is_reloaded {
    tab.reload()
    expect film_open(tab) == "Sunset A 0"
  }

  make_film(tab, "One", "444 243 222")
  tab.reload()
  expect film_open(tab) == "One D 3" and own_films(tab) == ["One, 3 stars, in progress"]
}

test "a hundred films on the largest round wand are all listed, in order, and can be played" {
  set_time_limit(5m)
  tab = open_slow_game()
  var count = 0, seed = 0
  while count < 100 {
    seed += 1
    design = find_dip(random_design(:round19, seed, 3), 6) else continue
    label = Label { name: Name("Film {count}"), saved_at: Moment.from_ms(count) }
    tab.store(:local, "film/{design.id()}", json.encode(label), is_heard: false)
    count += 1
  }

  tab.reload()
  tab.click("Films")
  expect tab.texts(css("#own .name")) == List.filled_by(100, index => "{index + 1}. Film {index}")
  expect tab.is_visible("Your films have 0 of 300 stars.")
  tab.click(own_film(99))
  tab.click("Hint")
  expect tab.has_text(css(".advice"), "The match is 6 turns away.")
}

// Each film keeps its own try, until it has matched.
import test_tabs { BrowserTab, css, role, wait }
import ./levels { levels }
import ./playing {
  choose_film, ending, film_open, fresh_sash, open_game, try_on, turn, turns_taken,
}
import ./screen { film_colors }

with test_tabs

test "a reload keeps a try's turns and its hint, until it has matched" {
  set_time_limit(120s)
  tab = open_game()
  tab.click("Hint")
  turn(tab, "C")
  tab.reload()
  expect tab.name_of(css("#film"))
    == "The film, with side C lowest. Its columns are 2 3 4, 2 3 4, 2 3 4."
  expect film_colors(tab) == "222 333 444"
  expect turns_taken(tab) == "1" and tab.is_visible("Hint used")
  tab.click("Undo")
  turn(tab, "B")
  expect ending(tab) == "Matched! ★☆☆ 1 turn wasted, with a hint." and turns_taken(tab) == "2"
  tab.reload()
  expect film_colors(tab) == "333 333 333" and film_open(tab) == "Sunset A 0"
  expect tab.is_disabled("Undo") and not tab.is_visible("Hint used")
  turn(tab, "B")
  expect ending(tab) == "Matched! ★★★ No turn wasted, and no hint."
}

test "a popped film stays popped" {
  set_time_limit(120s)
  tab = open_game()
  choose_film(tab, "Sash")
  tab.press("b")
  expect ending(tab) == "Pop! A patch drained to zero."
  choose_film(tab, "Sash")
  expect ending(tab) == "Pop! A patch drained to zero."
  tab.reload()
  expect ending(tab) == "Pop! A patch drained to zero."
  choose_film(tab, "Jewel")
  choose_film(tab, "Sash")
  expect ending(tab) == "Pop! A patch drained to zero."
  tab.click("Take it back")
  turn(tab, "CDA")
  expect ending(tab) == "Matched! ★★☆ 1 turn wasted, and no hint." and turns_taken(tab) == "4"
}

test "a dip that's part of a try can be undone after a reload" {
  set_time_limit(120s)
  tab = open_game()
  turn(tab, "C")
  tab.click("Dip again")
  tab.reload()
  expect film_colors(tab) == "333 333 333" and film_open(tab) == "Sunset A 1"
  tab.click("Undo")
  expect film_open(tab) == "Sunset C 1"
  tab.click("Dip again")
  turn(tab, "B")
  expect ending(tab) == "Matched! ★★☆ 1 turn wasted, and no hint." and turns_taken(tab) == "2"
}

test "a match that's undone carries on its try, and one that's dipped again doesn't" {
  tab = open_game()
  turn(tab, "B")
  (tool, kept) = each(("Undo", "A 1"), ("Dip again", "A 0"))
  tab.click(tool)
  tab.reload()
  expect film_open(tab) == "Sunset {kept}"
  tab.click("Films")
  expect tab.is_visible("You have 3 of 54 stars.")
}

test "choosing the film that's under way goes back to it" {
  tab = open_game()
  turn(tab, "C")
  choose_film(tab, "Sunset")
  expect turns_taken(tab) == "1"
}

// The films that the gallery marks. Its words for screen readers have to mark the same ones.
fn marked_films(tab: BrowserTab) -> List<Text> {
  tab.click("Films")
  var names = List<Text>()
  for level in levels {
    button = css(".films button[aria-label^='{level.name},']")
    is_marked = tab.has_text(button, "In progress")
    expect tab.name_of(button).ends_with(", in progress") == is_marked
    if is_marked { names.push(level.name) }
  }

  tab.click("Close")
  names
}

test "each film keeps its own try, and is marked until it matches" {
  set_time_limit(5m)
  tab = open_game()
  choose_film(tab, "Sash")
  turn(tab, "CD")
  choose_film(tab, "Undertow")
  turn(tab, "C")
  expect marked_films(tab) == ["Undertow", "Sash"]
  choose_film(tab, "Sash")
  expect tab.name_of(css("#film"))
    == "The film, with side D lowest. Its columns are 2 3 6, 5 6 1, 2 1 2."
  expect turns_taken(tab) == "2"
  turn(tab, "A")
  wait(2s)
  expect tab.texts(role(:alert)) == ["Matched! ★★★ No turn wasted, and no hint."]
  expect marked_films(tab) == ["Undertow"]
  choose_film(tab, "Undertow")
  expect tab.name_of(css("#film")).contains("side C lowest") and turns_taken(tab) == "1"
  choose_film(tab, "Sash")
  expect tab.name_of(css("#film")).contains("side A lowest") and turns_taken(tab) == "0"
}

test "a hint, an undone turn, a pop and another tab's turn each mark a film, but damage doesn't" {
  set_time_limit(5m)
  tab = open_game()
  expect marked_films(tab).is_empty()
  for (film, keys) in [("Sunset", "h"), ("Undertow", "cz"), ("Dawn", "zra"), ("Sash", "b")] {
    choose_film(tab, film)
    for key in keys.chars { tab.press("{key}") }
  }

  // Only Rose has a side E.
  for film in ["Jewel", "Rose"] { tab.store(:local, "try/{film}", `[{"turn":"e"}]`) }
  tab.store(:local, "try/Daisy", "[")
  expect marked_films(tab) == ["Sunset", "Undertow", "Sash", "Rose"]

  // An open tab holds on to the last try that it could read, so this damage shows after a reload.
  tab.store(:local, "try/Undertow", "[")
  tab.reload()
  expect marked_films(tab) == ["Sunset", "Sash", "Rose"]
}

test "a damaged try gives way to a fresh dip, and costs nothing else" {
  set_time_limit(5m)
  tab = open_game()
  turn(tab, "B")
  for film in ["Undertow", "Sash"] {
    choose_film(tab, film)
    turn(tab, "C")
  }

  expect tab.stored(:local, "try/Sash") == `[{"turn":"c"}]`
  for damage in [`[{"turn":"c`, `{"turns":-1}`, `[{"turn":"f"}]`, `["hint","undo"]`] {
    tab.store(:local, "try/Sash", damage, is_heard: false)
    tab.reload()
    expect tab.name_of(css("#film")) == fresh_sash and turns_taken(tab) == "0"
    expect tab.is_disabled("Undo") and not tab.is_visible("Hint used")
    turn(tab, "C")
    tab.reload()
    expect film_open(tab) == "Sash C 1"
  }

  expect try_on(tab, "Undertow") == "Undertow C 1"
  tab.click("Films")
  expect tab.is_visible("Sunset, 3 stars")
}

import test_tabs { css, role, wait }
import ./levels { levels }
import ./screen { choose_film, open_game, turn }

expect levels.all(level => level.par <= hint_depth)

test "hints lead to the match a turn at a time, and cost a star" with test_tabs {
  set_time_limit(120s)
  tab = open_game()
  choose_film(tab, "Undertow")
  tab.click("Hint")
  expect tab.texts(css(".advice")) == ["Turn side C down. The match is 2 turns away."]
  turn(tab, "C")
  expect tab.has_text(css(".advice"), "Each turn, a patch passes")
  tab.click("Hint")
  expect tab.texts(css(".advice")) == ["Turn side A down. The match is 1 turn away."]
  turn(tab, "A")
  wait(2s)
  expect tab.texts(role(:alert)) == ["Matched! ★★☆ No turn wasted, with a hint."]
  expect tab.is_disabled("Hint")
}

test "the hints alone win every film in its par" with test_tabs {
  set_time_limit(5m)
  tab = open_game()
  tab.set_reduced_motion(true)
  for level in levels {
    expect tab.texts(css(".heading h2")) == [level.name]
    for left in reverse 1..=level.par {
      tab.click("Hint")
      hint = tab.texts(css(".advice"))[0]
      letter = hint.words().list()[2]
      expect hint == "Turn side {letter} down. The match is {left.with_noun("turn", "turns")} away."
      turn(tab, letter)
    }

    wait(1s)
    expect tab.texts(role(:alert)) == ["Matched! ★★☆ No turn wasted, with a hint."]
    tab.click(css(".ending button"))
  }

  expect tab.is_visible("You have 36 of 54 stars.")
}

test "a player who has gone astray is told to go back" with test_tabs {
  tab = open_game()
  turn(tab, "C")
  expect tab.has_text(css(".advice"), "There was a shorter way.")
  tab.click("Hint")
  expect tab.has_text(css(".advice"), "There's no match within 6 turns")
  tab.click("Undo")
  expect tab.has_text(css(".advice"), "Each turn, a patch passes")
}

test "a hint searches the largest wand" with test_tabs {
  set_time_limit(120s)
  tab = open_game()
  choose_film(tab, "Rose")
  turn(tab, "D")
  tab.click("Hint")
  expect tab.has_text(css(".advice"), "There's no match within 6 turns")
}

import test_tabs { BrowserTab, css, role, wait }
import ./levels { levels }
import ./model { Model }
import ./playing { choose_film, open_game, turn }

expect levels.all(level => level.par <= hint_depth)

const dead_end = "There's no match within 6 turns of here."

fn hint_on(tab: BrowserTab) -> Text {
  tab.click("Hint")
  tab.texts(css(".advice"))[0]
}

test "hints lead to the match a turn at a time, and cost a star" with test_tabs {
  set_time_limit(120s)
  tab = open_game()
  choose_film(tab, "Undertow")
  tab.click("Hint")
  expect tab.texts(css(".advice")) == ["Turn side C down. The match is 2 turns away."]
  turn(tab, "C")
  expect tab.has_text(css(".advice"), "Each turn, a patch passes")
  tab.click("Hint")
  expect tab.texts(css(".advice")) == ["Turn side A down. The match is 1 turn away."]
  turn(tab, "A")
  wait(2s)
  expect tab.texts(role(:alert)) == ["Matched! ★★☆ No turn wasted, with a hint."]
  expect tab.is_disabled("Hint")
}

test "a hint stays if its film is chosen again, but not after a visit to another" with test_tabs {
  set_time_limit(120s)
  tab = open_game()
  choose_film(tab, "Undertow")
  tab.click("Hint")
  choose_film(tab, "Undertow")
  expect tab.texts(css(".advice")) == ["Turn side C down. The match is 2 turns away."]
  for film in ["Sash", "Undertow"] { choose_film(tab, film) }
  expect tab.texts(css(".advice"))
    == ["Each turn, a patch passes 1 unit downhill, or 2 if it holds 4 or more."]
  expect tab.is_visible("Hint used")
}

test "the hints alone win every film in its par" with test_tabs {
  set_time_limit(5m)
  tab = open_game()
  tab.set_reduced_motion(true)
  for level in levels {
    expect tab.texts(css(".heading h2")) == [level.name]
    for left in reverse 1..=level.par {
      tab.click("Hint")
      hint = tab.texts(css(".advice"))[0]
      letter = hint.words().list()[2]
      expect hint == "Turn side {letter} down. The match is {left.with_noun("turn", "turns")} away."
      turn(tab, letter)
    }

    wait(1s)
    expect tab.texts(role(:alert)) == ["Matched! ★★☆ No turn wasted, with a hint."]
    tab.click(css(".ending button"))
  }

  expect tab.is_visible("You have 36 of 54 stars.")
}

test "a player who has gone astray is told to go back" with test_tabs {
  tab = open_game()
  turn(tab, "C")
  expect tab.has_text(css(".advice"), "There was a shorter way.")
  expect hint_on(tab) == "{dead_end} Undo 1 step, or dip again."
  tab.click("Undo")
  expect tab.has_text(css(".advice"), "Each turn, a patch passes")
}

test "a hint searches the largest wand" with test_tabs {
  set_time_limit(120s)
  tab = open_game()
  choose_film(tab, "Rose")
  turn(tab, "D")
  tab.click("Hint")
  expect tab.has_text(css(".advice"), "There's no match within 6 turns")

  // This is the slowest hint that a search of all the films found.
  turn(tab, "FABCEFCFCFC")
  expect hint_on(tab) == "{dead_end} Dip again."
}

test "a hint at a dead end counts the Undos that lead out of it" with test_tabs {
  tab = open_game()
  choose_film(tab, "Undertow")
  turn(tab, "CBD")
  tab.reload()
  expect hint_on(tab) == "{dead_end} Undo 2 steps, or dip again."
  tab.click("Undo")
  expect hint_on(tab) == "{dead_end} Undo 1 step, or dip again."
  tab.click("Undo")
  expect hint_on(tab) == "Turn side A down. The match is 1 turn away."
}

test "a hint says to dip again once six Undos aren't enough" with test_tabs {
  tab = open_game()
  turn(tab, "DBDBDB")
  expect hint_on(tab) == "{dead_end} Undo 6 steps, or dip again."
  turn(tab, "D")
  expect hint_on(tab) == "{dead_end} Dip again."
}

type Wandering = List<Side> where it.size <= 12

// The model's search is too slow for the larger films.
test "a hint's count of Undos agrees with the model" (film: u8, sides: Wandering) {
  set_time_limit(5m)
  level = levels[[0, 2, 3, 4, 5][Int(film) % 5]]
  var attempt = Attempt(level.dip()), model = Model(level)
  for side in sides {
    if attempt.game.after(side)?.outcome() != some(:playing) { continue }
    expect attempt.turn(side)
    model.turn(Int(side))
  }

  match hint_for(attempt) {
    :turn(side, turns) => expect model.board.after(Int(side)).can_win(turns - 1)
    :undo(steps) => expect steps > 0 and model.undos_needed() == steps
    :dip_again => expect model.undos_needed() is none
  }
}

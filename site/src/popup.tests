// A dialog lies over the wand, so nothing that's done to a dialog should turn it.
import test_tabs { css, role, wait }
import ./making { make_film }
import ./playing { choose_film, film_open, open_film, open_slow_game, turns_taken }
import ./pointer { Hand, Spot, bead_spot, middle_of }

with test_tabs

test "a double press on a dialog or beside it never reaches a bead, but a later press does" {
  set_time_limit(5m)
  (hand, width, film) = each((Hand.mouse, 1280, "Trefoil"), (Hand.finger, 390, "Undertow"))
  key = each("g", "?")
  (tab, board) = open_film(film, "")
  tab.resize(width, 800)
  for side in 1..board.sides {
    spent = turns_taken(tab)
    tab.press(key)
    place = bead_spot(tab, side, sides: board.sides)
    hand.click(tab, place.on_top(tab))
    wait(200ms)
    hand.click(tab, place.moved(3.0, -2.0).on_top(tab))
    if tab.is_visible(role(:dialog)) { tab.press("escape") }

    // The first press may have opened another film.
    is_elsewhere = tab.texts(css(".heading h2")) != [film]
    expect turns_taken(tab) == if is_elsewhere { "0" } else { spent }
    wait(600ms)
    if is_elsewhere {
      choose_film(tab, film)
      wait(600ms)
    }

    before = turns_taken(tab).to_int() else panic("Turns is a number")
    hand.click(tab, place)
    expect turns_taken(tab) == "{before + 1}"
    tab.press("z")
    wait(600ms)
  }
}

test "a quick press on another bead counts, just after a press has closed a dialog" {
  (tab, _) = open_film("Sunset", "")
  tab.press("?")
  Hand.mouse.click(tab, bead_spot(tab, 3).on_top(tab))
  Hand.mouse.click(tab, bead_spot(tab, 1).on_top(tab))
  expect tab.name_of(css("#film")).contains("side B lowest")
}

test "a drag that's let go behind the help takes no turn" {
  (tab, _) = open_film("Sunset", "")
  Hand.mouse.put_down(tab, bead_spot(tab, 3))
  Hand.mouse.drag_to(tab, bead_spot(tab, 0))
  tab.press("?")
  tab.pointer_up()
  tab.press("escape")
  expect turns_taken(tab) == "0"
}

test "any dialog takes the wand out of the hand that holds it, which can then take it again" {
  set_time_limit(5m)
  (hand, is_dragging) = (each(Hand.mouse, Hand.finger), each(true, false))
  (tab, _) = open_film("Undertow", "")
  tab.resize(390, 800)
  (bead, bottom) = (bead_spot(tab, 1), bead_spot(tab, 0))
  for (focused, key, lifts_behind_it) in [
    ("Mute", "g", true), ("Mute", "?", false), ("Films", "enter", false),
    ("How to play", "enter", true),
  ] {
    hand.put_down(tab, bead)
    if is_dragging { hand.drag_to(tab, bottom) }
    tab.press_in(focused, key)
    expect tab.is_visible(role(:dialog))
    if lifts_behind_it { hand.lift(tab) }
    tab.press("escape")
    if not lifts_behind_it { hand.lift(tab) }
    expect turns_taken(tab) == "0"
    wait(600ms)
  }

  hand.put_down(tab, bead)
  if is_dragging { hand.drag_to(tab, bottom) }
  hand.lift(tab)
  expect tab.name_of(css("#film")).contains("side B lowest")
}

test "the question takes the wand out of the hand, and a double press on it never grabs it" {
  set_time_limit(5m)
  hand = each(Hand.mouse, Hand.finger)
  tab = open_slow_game()
  make_film(tab, "Mine", "444 243 222")
  wait(600ms)
  hand.put_down(tab, bead_spot(tab, 1))
  tab.press_in("Remove film", "enter")
  tab.press("escape")
  hand.lift(tab)
  expect film_open(tab) == "Mine A 0"

  // Keep lies over side B.
  for (pause, shown) in [(200ms, "Mine A 0"), (600ms, "Mine B 1")] {
    tab.press_in("Remove film", "enter")
    wait(600ms)
    place = middle_of(tab, "Keep").within(tab, css("#film"))
    hand.click(tab, place.on_top(tab))
    wait(pause)
    hand.put_down(tab, place)
    hand.drag_to(tab, bead_spot(tab, 0))
    hand.lift(tab)
    expect film_open(tab) == shown
  }
}

test "a double press on Remove film doesn't answer, even where Remove appears under it" {
  set_time_limit(5m)
  hand = each(Hand.mouse, Hand.finger)
  tab = open_slow_game()
  make_film(tab, "W".repeat(24), "444 243 222")
  tab.resize(320, 256)
  tab.scroll_by(css(".heading"), 0.0, 2000.0)
  wait(600ms)
  place = Spot { target: css(".remove"), x: 233.0, y: 3.0 }

  // The browser counts a mouse's clicks, and only `double_click` has it count to two.
  if hand == :mouse {
    tab.point_at(place.target, place.x, place.y)
    tab.double_click("Remove film")
  } else {
    hand.click(tab, place)
    wait(200ms)
    hand.click(tab, place.on_top(tab))
  }

  expect tab.is_visible("Keep") and not tab.is_visible("Film removed.")
  wait(600ms)
  hand.click(tab, place.on_top(tab))
  expect tab.is_visible("Film removed.")
}

test "a press that closes a dialog guards a bead 30 px away, but not one 50 px away" {
  (above, shown) = each((30.0, "Undertow A 0"), (50.0, "Undertow D 1"))
  (tab, _) = open_film("Undertow", "")
  tab.resize(1280, 800)
  tab.click("How to play")
  wait(600ms)
  bead = bead_spot(tab, 3)
  Hand.mouse.click(tab, bead.moved(0.0, -above).on_top(tab))
  expect not tab.is_visible(role(:dialog))
  wait(200ms)
  Hand.mouse.click(tab, bead)
  expect film_open(tab) == shown
}

// A dialog lies over the wand, so nothing that's done to a dialog should turn it.
import math { tau }
import test_tabs { BrowserTab, css, role, wait }
import ./making { film_open, make_film, open_slow_game }
import ./screen { choose_film, open_film, place_on, turns_taken }

with test_tabs

type Hand = mouse | finger

// Where a side's bead is in the window, while side A is lowest.
fn bead_in_window(tab: BrowserTab, side: Int, sides: Int) -> (F64, F64) {
  (angle, radius) = (tau * F64(side) / F64(sides), if sides == 4 { 1.045 } else { 1.125 })
  (left, top) = place_on(tab, css("#film"), radius * angle.sin(), radius * angle.cos())
  film = tab.bounding_box(css("#film"))
  (film.x + left, film.y + top)
}

fn Hand.put_down(self, tab: BrowserTab, place: (F64, F64)) {
  target = if tab.is_visible(role(:dialog)) { role(:dialog) } else { css("#film") }
  box = tab.bounding_box(target)
  if self == :finger {
    tab.finger_down(target, place.0 - box.x, place.1 - box.y)
  } else {
    tab.point_at(target, place.0 - box.x, place.1 - box.y)
    tab.pointer_down()
  }
}

fn Hand.drag_to(self, tab: BrowserTab, place: (F64, F64)) {
  film = tab.bounding_box(css("#film"))
  if self == :finger {
    tab.finger_move(css("#film"), place.0 - film.x, place.1 - film.y)
  } else {
    tab.point_at(css("#film"), place.0 - film.x, place.1 - film.y)
  }
}

fn Hand.lift(self, tab: BrowserTab) {
  if self == :finger { tab.finger_up() } else { tab.pointer_up() }
}

fn Hand.tap(self, tab: BrowserTab, place: (F64, F64)) {
  @put_down(tab, place)
  @lift(tab)
}

test "a double press on a dialog or beside it never reaches a bead, but a later press does" {
  set_time_limit(5m)
  (hand, width, film) = each((Hand.mouse, 1280, "Trefoil"), (Hand.finger, 390, "Undertow"))
  key = each("g", "?")
  (tab, board) = open_film(film, "")
  tab.resize(width, 800)
  for side in 1..board.sides {
    spent = turns_taken(tab)
    tab.press(key)
    place = bead_in_window(tab, side, board.sides)
    hand.tap(tab, place)
    wait(200ms)
    hand.tap(tab, (place.0 + 3.0, place.1 - 2.0))
    if tab.is_visible(role(:dialog)) { tab.press("escape") }

    // The first press may have opened another film.
    is_elsewhere = tab.texts(css(".heading h2")) != [film]
    expect turns_taken(tab) == if is_elsewhere { "0" } else { spent }
    wait(600ms)
    if is_elsewhere {
      choose_film(tab, film)
      wait(600ms)
    }

    before = turns_taken(tab).to_int() else panic("Turns is a number")
    hand.tap(tab, place)
    expect turns_taken(tab) == "{before + 1}"
    tab.press("z")
    wait(600ms)
  }
}

test "a quick press on another bead counts, just after a press has closed a dialog" {
  (tab, _) = open_film("Sunset", "")
  tab.press("?")
  Hand.mouse.tap(tab, bead_in_window(tab, 3, 4))
  Hand.mouse.tap(tab, bead_in_window(tab, 1, 4))
  expect tab.name_of(css("#film")).contains("side B lowest")
}

test "a drag that's let go behind the help takes no turn" {
  (tab, _) = open_film("Sunset", "")
  Hand.mouse.put_down(tab, bead_in_window(tab, 3, 4))
  Hand.mouse.drag_to(tab, bead_in_window(tab, 0, 4))
  tab.press("?")
  tab.pointer_up()
  tab.press("escape")
  expect turns_taken(tab) == "0"
}

test "any dialog takes the wand out of the hand that holds it, which can then take it again" {
  set_time_limit(5m)
  (hand, is_dragging) = (each(Hand.mouse, Hand.finger), each(true, false))
  (tab, _) = open_film("Undertow", "")
  tab.resize(390, 800)
  (bead, bottom) = (bead_in_window(tab, 1, 4), bead_in_window(tab, 0, 4))
  for (focused, key, lifts_behind_it) in [
    ("Mute", "g", true), ("Mute", "?", false), ("Films", "enter", false),
    ("How to play", "enter", true),
  ] {
    hand.put_down(tab, bead)
    if is_dragging { hand.drag_to(tab, bottom) }
    tab.press_in(focused, key)
    expect tab.is_visible(role(:dialog))
    if lifts_behind_it { hand.lift(tab) }
    tab.press("escape")
    if not lifts_behind_it { hand.lift(tab) }
    expect turns_taken(tab) == "0"
    wait(600ms)
  }

  hand.put_down(tab, bead)
  if is_dragging { hand.drag_to(tab, bottom) }
  hand.lift(tab)
  expect tab.name_of(css("#film")).contains("side B lowest")
}

fn middle_of(tab: BrowserTab, target: Str) -> (F64, F64) {
  box = tab.bounding_box(target)
  (box.x + box.width / 2.0, box.y + box.height / 2.0)
}

test "the question takes the wand out of the hand, and a double press on it never grabs it" {
  set_time_limit(5m)
  hand = each(Hand.mouse, Hand.finger)
  tab = open_slow_game()
  make_film(tab, "Mine", "444 243 222")
  wait(600ms)
  hand.put_down(tab, bead_in_window(tab, 1, 4))
  tab.press_in("Remove film", "enter")
  tab.press("escape")
  hand.lift(tab)
  expect film_open(tab) == "Mine A 0"

  // Keep lies over side B.
  for (pause, shown) in [(200ms, "Mine A 0"), (600ms, "Mine B 1")] {
    tab.press_in("Remove film", "enter")
    wait(600ms)
    place = middle_of(tab, "Keep")
    hand.tap(tab, place)
    wait(pause)
    hand.put_down(tab, place)
    hand.drag_to(tab, bead_in_window(tab, 0, 4))
    hand.lift(tab)
    expect film_open(tab) == shown
  }
}

test "a double press on Remove film doesn't answer, even where Remove appears under it" {
  set_time_limit(5m)
  hand = each(Hand.mouse, Hand.finger)
  tab = open_slow_game()
  make_film(tab, "W".repeat(24), "444 243 222")
  tab.resize(320, 256)
  tab.scroll_by(css(".heading"), 0.0, 2000.0)
  wait(600ms)
  button = tab.bounding_box("Remove film")
  place = (button.x + 233.0, button.y + 3.0)

  // The browser counts a mouse's clicks, and only `double_click` has it count to two.
  if hand == :mouse {
    tab.point_at("Remove film", 233.0, 3.0)
    tab.double_click("Remove film")
  } else {
    tab.finger_down("Remove film", 233.0, 3.0)
    tab.finger_up()
    wait(200ms)
    hand.tap(tab, place)
  }

  expect tab.is_visible("Keep") and not tab.is_visible("Film removed.")
  wait(600ms)
  hand.tap(tab, place)
  expect tab.is_visible("Film removed.")
}

test "a press that closes a dialog guards a bead 30 px away, but not one 50 px away" {
  (above, shown) = each((30.0, "Undertow A 0"), (50.0, "Undertow D 1"))
  (tab, _) = open_film("Undertow", "")
  tab.resize(1280, 800)
  tab.click("How to play")
  wait(600ms)
  bead = bead_in_window(tab, 3, 4)
  Hand.mouse.tap(tab, (bead.0, bead.1 - above))
  expect not tab.is_visible(role(:dialog))
  wait(200ms)
  Hand.mouse.tap(tab, bead)
  expect film_open(tab) == shown
}

// Opening a dialog takes the wand out of the hand. double_click.tests has the presses on dialogs.
import test_tabs { css, role, wait }
import ./making { make_film }
import ./playing { film_open, open_film, open_slow_game, turns_taken }
import ./pointer { Hand, bead_spot }

with test_tabs

test "a drag that's let go behind the help takes no turn" {
  (tab, _) = open_film("Sunset", "")
  Hand.mouse.put_down(tab, bead_spot(tab, 3))
  Hand.mouse.drag_to(tab, bead_spot(tab, 0))
  tab.press("?")
  tab.pointer_up()
  tab.press("escape")
  expect turns_taken(tab) == "0"
}

test "any dialog takes the wand out of the hand that holds it, which can then take it again" {
  set_time_limit(5m)
  (hand, is_dragging) = (each(Hand.mouse, Hand.finger), each(true, false))
  (tab, _) = open_film("Undertow", "")
  tab.resize(390, 800)
  (bead, bottom) = (bead_spot(tab, 1), bead_spot(tab, 0))
  for (focused, key, lifts_behind_it) in [
    ("Mute", "g", true), ("Mute", "?", false), ("Films", "enter", false),
    ("How to play", "enter", true),
  ] {
    hand.put_down(tab, bead)
    if is_dragging { hand.drag_to(tab, bottom) }
    tab.press_in(focused, key)
    expect tab.is_visible(role(:dialog))
    if lifts_behind_it { hand.lift(tab) }
    tab.press("escape")
    if not lifts_behind_it { hand.lift(tab) }
    expect turns_taken(tab) == "0"
    wait(600ms)
  }

  hand.put_down(tab, bead)
  if is_dragging { hand.drag_to(tab, bottom) }
  hand.lift(tab)
  expect tab.name_of(css("#film")).contains("side B lowest")
}

test "the question about removing a film takes the wand out of the hand" {
  set_time_limit(5m)
  hand = each(Hand.mouse, Hand.finger)
  tab = open_slow_game()
  make_film(tab, "Mine", "444 243 222")
  wait(600ms)
  hand.put_down(tab, bead_spot(tab, 1))
  tab.press_in("Remove film", "enter")
  tab.press("escape")
  hand.lift(tab)
  expect film_open(tab) == "Mine A 0"
}

// One double click takes at most one turn, and its second half never works whatever the first half
// has brought under the pointer.
import random
import test_tabs { BrowserTab, css, role, wait }
import ./collecting { film_removed, listed, open_with_three_films, question_about_two }
import ./making { draft_shown, make_film }
import ./playing {
  choose_film, ending, film_open, open_film, open_game, open_slow_game, turn, turns_taken,
}
import ./pointer { Hand, Spot, bead_spot, middle_of }

with test_tabs

fn button_spot(tab: BrowserTab, letter: Str) -> Spot {
  middle_of(tab, "Turn {letter} down").within(tab, css(".turns"))
}

test "a double click or tap on a turn button or a bead takes one turn, and two slow ones take two" {
  set_time_limit(5m)
  hand = each(Hand.mouse, Hand.finger)
  (is_bead, pause, shown) = each(
    (false, 150ms, "Undertow B 1"),
    (true, 250ms, "Undertow B 1"),
    (false, 700ms, "Undertow C 2"),
  )
  (tab, _) = open_film("Undertow", "")
  spot = if is_bead { bead_spot(tab, 1) } else { button_spot(tab, "B") }
  hand.click(tab, spot)
  wait(pause)
  hand.click(tab, spot)
  expect film_open(tab) == shown
  wait(2s)
  expect film_open(tab) == shown
}

test "quick clicks in different places all count, and so does a key" {
  set_time_limit(120s)
  (tab, _) = open_film("Sash", "")
  tab.click("Turn C down")
  wait(150ms)
  tab.click("Turn D down")
  tab.press("a")
  expect ending(tab) == "Matched! ★★★ No turn wasted, and no hint."
}

type Gesture = click | drag_or_enter | key

// Each turn is taken back at once, so that side B stays where it is and the film lasts.
test "of any run of clicks, just those that are soon and near after one that turned take no turn" {
  set_time_limit(5m)
  (hand, is_bead) = (each(Hand.mouse, Hand.finger), each(true, false))
  (tab, _) = open_film("Undertow", "")
  middle = if is_bead { bead_spot(tab, 1) } else { button_spot(tab, "B") }
  offsets = [(0, 0), (0, 0), (12, 15), (23, 0), (16, -16)]
  var dice = random.new(Int(hand) * 2 + if is_bead { 1 } else { 0 })
  var now = 0, turns = 0, ignored = 0, turning_clicks: List<(Int, Int, Int)> = []
  for _ in 0..30 {
    pause = [0, 0, 150, 150, 300, 550][dice.below(6)]
    wait(Duration.from_ms(pause))
    now += pause
    (x, y) = offsets[dice.below(offsets.size)]
    spot = middle.moved(F64(x), F64(y))
    gesture = [Gesture.click, :click, :click, :click, :drag_or_enter, :key][dice.below(6)]
    match gesture {
      :click => hand.click(tab, spot)
      :drag_or_enter if is_bead => {
        hand.put_down(tab, spot)
        hand.drag_to(tab, bead_spot(tab, 0))
        hand.lift(tab)
      }
      :drag_or_enter => tab.press_in("Turn B down", "enter")
      :key => tab.press("b")
    }

    is_second_click = gesture == :click
      and turning_clicks.any(
        ((then, left, top)) => now - then <= 500 and (x - left).pow(2) + (y - top).pow(2) <= 400
      )
    if is_second_click { ignored += 1 } else { turns += 1 }
    if gesture == :click and not is_second_click { turning_clicks.push((now, x, y)) }
    expect turns_taken(tab) == "{turns}"
    tab.press("z")
  }

  expect ignored > 0
}

test "a click 30 px along a turn button counts, and so do both halves of a double click on Undo" {
  (tab, _) = open_film("Undertow", "")
  tab.resize(1280, 800)
  spot = button_spot(tab, "B")
  Hand.mouse.click(tab, spot)
  wait(200ms)
  Hand.mouse.click(tab, spot.moved(-30.0, 0.0))
  expect film_open(tab) == "Undertow C 2"
  tab.double_click("Undo")
  expect film_open(tab) == "Undertow A 2"
}

test "a double click on the winning turn doesn't skip the ending" {
  tab = open_game()
  tab.set_reduced_motion(true)
  tab.set_frame_rate(60)
  button = tab.bounding_box("Turn B down")
  tab.point_at("Turn B down", button.width - 40.0, button.height / 2.0)
  tab.double_click("Turn B down")
  wait(50ms)
  expect tab.is_visible("Film 1 of 18") and tab.is_visible("Next film")
}

test "a double click on Next film doesn't spend a turn of the new film" {
  tab = open_game()
  turn(tab, "B")
  wait(2s)
  tab.double_click("Next film")
  expect tab.is_visible("Film 2 of 18") and turns_taken(tab) == "0"
}

test "a double click on a film doesn't tap the bead that lies behind it" {
  tab = open_game()
  tab.click("Films")
  tab.point_at("Sunrise, 0 stars", 45.0, 159.0)
  tab.double_click("Sunrise, 0 stars")
  expect tab.is_visible("Film 10 of 18")
  expect turns_taken(tab) == "0"
}

test "a double press on a dialog or beside it never reaches a bead, but a later press does" {
  set_time_limit(5m)
  (hand, width, film) = each((Hand.mouse, 1280, "Trefoil"), (Hand.finger, 390, "Undertow"))
  key = each("g", "?")
  (tab, board) = open_film(film, "")
  tab.resize(width, 800)
  for side in 1..board.sides {
    spent = turns_taken(tab)
    tab.press(key)
    place = bead_spot(tab, side, sides: board.sides)
    hand.click(tab, place.on_top(tab))
    wait(200ms)
    hand.click(tab, place.moved(3.0, -2.0).on_top(tab))
    if tab.is_visible(role(:dialog)) { tab.press("escape") }

    // The first press may have opened another film.
    is_elsewhere = tab.texts(css(".heading h2")) != [film]
    expect turns_taken(tab) == if is_elsewhere { "0" } else { spent }
    wait(600ms)
    if is_elsewhere {
      choose_film(tab, film)
      wait(600ms)
    }

    before = turns_taken(tab).to_int() else panic("Turns is a number")
    hand.click(tab, place)
    expect turns_taken(tab) == "{before + 1}"
    tab.press("z")
    wait(600ms)
  }
}

test "a quick press on another bead counts, just after a press has closed a dialog" {
  (tab, _) = open_film("Sunset", "")
  tab.press("?")
  Hand.mouse.click(tab, bead_spot(tab, 3).on_top(tab))
  Hand.mouse.click(tab, bead_spot(tab, 1).on_top(tab))
  expect tab.name_of(css("#film")).contains("side B lowest")
}

test "a press that closes a dialog guards a bead 30 px away, but not one 50 px away" {
  (above, shown) = each((30.0, "Undertow A 0"), (50.0, "Undertow D 1"))
  (tab, _) = open_film("Undertow", "")
  tab.resize(1280, 800)
  tab.click("How to play")
  wait(600ms)
  bead = bead_spot(tab, 3)
  Hand.mouse.click(tab, bead.moved(0.0, -above).on_top(tab))
  expect not tab.is_visible(role(:dialog))
  wait(200ms)
  Hand.mouse.click(tab, bead)
  expect film_open(tab) == shown
}

test "a double click that opens the workshop neither closes it nor paints" {
  set_time_limit(120s)
  tab = open_game()
  (button, picture) = each(("Make a film", "333333333"), ("Edit a copy", "234234234"))
  tab.double_click(button)
  expect draft_shown(tab) == "aaaaaaaaa 333333333 {picture}"
}

test "a double click on Remove film removes nothing" {
  set_time_limit(5m)
  tab = open_with_three_films()
  choose_film(tab, "Two")
  tab.double_click("Remove film")
  expect tab.is_visible(question_about_two) and not tab.is_visible(film_removed)
  tab.reload()
  expect listed(tab) == ["1. One", "2. Two", "3. Three"]
}

test "a double press on Remove film doesn't answer, even where Remove appears under it" {
  set_time_limit(5m)
  hand = each(Hand.mouse, Hand.finger)
  tab = open_slow_game()
  make_film(tab, "W".repeat(24), "444 243 222")
  tab.resize(320, 256)
  tab.scroll_by(css(".heading"), 0.0, 2000.0)
  wait(600ms)
  place = Spot { target: css(".remove"), x: 233.0, y: 3.0 }

  // The browser counts a mouse's clicks, and only `double_click` has it count to two.
  if hand == :mouse {
    tab.point_at(place.target, place.x, place.y)
    tab.double_click("Remove film")
  } else {
    hand.click(tab, place)
    wait(200ms)
    hand.click(tab, place.on_top(tab))
  }

  expect tab.is_visible("Keep") and not tab.is_visible("Film removed.")
  wait(600ms)
  hand.click(tab, place.on_top(tab))
  expect tab.is_visible("Film removed.")
}

test "a double press on the question about removing a film never grabs the wand" {
  set_time_limit(5m)
  hand = each(Hand.mouse, Hand.finger)
  tab = open_slow_game()
  make_film(tab, "Mine", "444 243 222")
  wait(600ms)

  // Keep lies over side B.
  for (pause, shown) in [(200ms, "Mine A 0"), (600ms, "Mine B 1")] {
    tab.press_in("Remove film", "enter")
    wait(600ms)
    place = middle_of(tab, "Keep").within(tab, css("#film"))
    hand.click(tab, place.on_top(tab))
    wait(pause)
    hand.put_down(tab, place)
    hand.drag_to(tab, bead_spot(tab, 0))
    hand.lift(tab)
    expect film_open(tab) == shown
  }
}

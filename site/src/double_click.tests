// One double click takes at most one turn.
import random
import test_tabs { BrowserTab, css, wait }
import ./making { ending, film_open }
import ./screen { open_film, place_on, turns_taken }

with test_tabs

type Hand = mouse | finger

// A place in the window, and the element that's there. Buttons and beads move on, but it doesn't.
data Spot { target: Text, x: F64, y: F64 }

fn button_spot(tab: BrowserTab, letter: Str) -> Spot {
  (row, button) = (tab.bounding_box(css(".turns")), tab.bounding_box("Turn {letter} down"))
  Spot {
    target: css(".turns"),
    x: button.x - row.x + button.width / 2.0,
    y: button.y - row.y + button.height / 2.0,
  }
}

// Where B's bead starts, on a square wand.
fn bead_spot(tab: BrowserTab) -> Spot {
  (x, y) = place_on(tab, css("#film"), 1.045, 0.0)
  Spot { target: css("#film"), x, y }
}

fn Hand.click(self, tab: BrowserTab, spot: Spot) {
  if self == :finger {
    tab.finger_down(spot.target, spot.x, spot.y)
    tab.finger_up()
  } else {
    tab.point_at(spot.target, spot.x, spot.y)
    tab.pointer_down()
    tab.pointer_up()
  }
}

test "a double click or tap on a turn button or a bead takes one turn, and two slow ones take two" {
  set_time_limit(5m)
  hand = each(Hand.mouse, Hand.finger)
  (is_bead, pause, shown) = each(
    (false, 150ms, "Undertow B 1"),
    (true, 250ms, "Undertow B 1"),
    (false, 700ms, "Undertow C 2"),
  )
  (tab, _) = open_film("Undertow", "")
  spot = if is_bead { bead_spot(tab) } else { button_spot(tab, "B") }
  hand.click(tab, spot)
  wait(pause)
  hand.click(tab, spot)
  expect film_open(tab) == shown
  wait(2s)
  expect film_open(tab) == shown
}

test "quick clicks in different places all count, and so does a key" {
  set_time_limit(120s)
  (tab, _) = open_film("Sash", "")
  tab.click("Turn C down")
  wait(150ms)
  tab.click("Turn D down")
  tab.press("a")
  expect ending(tab) == "Matched! ★★★ No turn wasted, and no hint."
}

type Gesture = click | drag_or_enter | key

// Each turn is taken back at once, so that side B stays where it is and the film lasts.
test "of any run of clicks, just those that are soon and near after one that turned take no turn" {
  set_time_limit(5m)
  (hand, is_bead) = (each(Hand.mouse, Hand.finger), each(true, false))
  (tab, _) = open_film("Undertow", "")
  middle = if is_bead { bead_spot(tab) } else { button_spot(tab, "B") }
  offsets = [(0, 0), (0, 0), (12, 15), (23, 0), (16, -16)]
  var dice = random.new(Int(hand) * 2 + if is_bead { 1 } else { 0 })
  var now = 0, turns = 0, ignored = 0, turning_clicks: List<(Int, Int, Int)> = []
  for _ in 0..30 {
    pause = [0, 0, 150, 150, 300, 550][dice.below(6)]
    wait(Duration.from_ms(pause))
    now += pause
    (x, y) = offsets[dice.below(offsets.size)]
    spot = Spot { ..middle, x: middle.x + F64(x), y: middle.y + F64(y) }
    gesture = [Gesture.click, :click, :click, :click, :drag_or_enter, :key][dice.below(6)]
    match gesture {
      :click => hand.click(tab, spot)
      :drag_or_enter if is_bead => hand.drag_down(tab, spot)
      :drag_or_enter => tab.press_in("Turn B down", "enter")
      :key => tab.press("b")
    }

    is_second_click = gesture == :click
      and turning_clicks.any(
        ((then, left, top)) => now - then <= 500 and (x - left).pow(2) + (y - top).pow(2) <= 400
      )
    if is_second_click { ignored += 1 } else { turns += 1 }
    if gesture == :click and not is_second_click { turning_clicks.push((now, x, y)) }
    expect turns_taken(tab) == "{turns}"
    tab.press("z")
  }

  expect ignored > 0
}

fn Hand.drag_down(self, tab: BrowserTab, spot: Spot) {
  (x, y) = place_on(tab, spot.target, 0.0, 1.0)
  if self == :finger {
    tab.finger_down(spot.target, spot.x, spot.y)
    tab.finger_move(spot.target, x, y)
    tab.finger_up()
  } else {
    tab.point_at(spot.target, spot.x, spot.y)
    tab.pointer_down()
    tab.point_at(spot.target, x, y)
    tab.pointer_up()
  }
}

test "a click 30 px along a turn button counts, and so do both halves of a double click on Undo" {
  (tab, _) = open_film("Undertow", "")
  tab.resize(1280, 800)
  spot = button_spot(tab, "B")
  Hand.mouse.click(tab, spot)
  wait(200ms)
  Hand.mouse.click(tab, Spot { ..spot, x: spot.x - 30.0 })
  expect film_open(tab) == "Undertow C 2"
  tab.double_click("Undo")
  expect film_open(tab) == "Undertow A 2"
}

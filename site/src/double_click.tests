// One double click takes at most one turn.
import random
import test_tabs { BrowserTab, css, wait }
import ./playing { ending, film_open, open_film, turns_taken }
import ./pointer { Hand, Spot, bead_spot, middle_of }

with test_tabs

fn button_spot(tab: BrowserTab, letter: Str) -> Spot {
  middle_of(tab, "Turn {letter} down").within(tab, css(".turns"))
}

test "a double click or tap on a turn button or a bead takes one turn, and two slow ones take two" {
  set_time_limit(5m)
  hand = each(Hand.mouse, Hand.finger)
  (is_bead, pause, shown) = each(
    (false, 150ms, "Undertow B 1"),
    (true, 250ms, "Undertow B 1"),
    (false, 700ms, "Undertow C 2"),
  )
  (tab, _) = open_film("Undertow", "")
  spot = if is_bead { bead_spot(tab, 1) } else { button_spot(tab, "B") }
  hand.click(tab, spot)
  wait(pause)
  hand.click(tab, spot)
  expect film_open(tab) == shown
  wait(2s)
  expect film_open(tab) == shown
}

test "quick clicks in different places all count, and so does a key" {
  set_time_limit(120s)
  (tab, _) = open_film("Sash", "")
  tab.click("Turn C down")
  wait(150ms)
  tab.click("Turn D down")
  tab.press("a")
  expect ending(tab) == "Matched! ★★★ No turn wasted, and no hint."
}

type Gesture = click | drag_or_enter | key

// Each turn is taken back at once, so that side B stays where it is and the film lasts.
test "of any run of clicks, just those that are soon and near after one that turned take no turn" {
  set_time_limit(5m)
  (hand, is_bead) = (each(Hand.mouse, Hand.finger), each(true, false))
  (tab, _) = open_film("Undertow", "")
  middle = if is_bead { bead_spot(tab, 1) } else { button_spot(tab, "B") }
  offsets = [(0, 0), (0, 0), (12, 15), (23, 0), (16, -16)]
  var dice = random.new(Int(hand) * 2 + if is_bead { 1 } else { 0 })
  var now = 0, turns = 0, ignored = 0, turning_clicks: List<(Int, Int, Int)> = []
  for _ in 0..30 {
    pause = [0, 0, 150, 150, 300, 550][dice.below(6)]
    wait(Duration.from_ms(pause))
    now += pause
    (x, y) = offsets[dice.below(offsets.size)]
    spot = middle.moved(F64(x), F64(y))
    gesture = [Gesture.click, :click, :click, :click, :drag_or_enter, :key][dice.below(6)]
    match gesture {
      :click => hand.click(tab, spot)
      :drag_or_enter if is_bead => {
        hand.put_down(tab, spot)
        hand.drag_to(tab, bead_spot(tab, 0))
        hand.lift(tab)
      }
      :drag_or_enter => tab.press_in("Turn B down", "enter")
      :key => tab.press("b")
    }

    is_second_click = gesture == :click
      and turning_clicks.any(
        ((then, left, top)) => now - then <= 500 and (x - left).pow(2) + (y - top).pow(2) <= 400
      )
    if is_second_click { ignored += 1 } else { turns += 1 }
    if gesture == :click and not is_second_click { turning_clicks.push((now, x, y)) }
    expect turns_taken(tab) == "{turns}"
    tab.press("z")
  }

  expect ignored > 0
}

test "a click 30 px along a turn button counts, and so do both halves of a double click on Undo" {
  (tab, _) = open_film("Undertow", "")
  tab.resize(1280, 800)
  spot = button_spot(tab, "B")
  Hand.mouse.click(tab, spot)
  wait(200ms)
  Hand.mouse.click(tab, spot.moved(-30.0, 0.0))
  expect film_open(tab) == "Undertow C 2"
  tab.double_click("Undo")
  expect film_open(tab) == "Undertow A 2"
}

// A button for each side that can be brought down.
import icons { Icon }
import ./hand
import ./moves
import ./play
import ./shape { Shape, Side }

// The buttons run from left to right in the order that their sides do on the screen.
table turns_of(shape: Shape) -> List<Int> {
  :square => [-1, 2, 1]
  :round  => [-1, -2, 3, 2, 1]
}

pub view TurnButtons() {
  <div class="turns" role="group" aria-label="Turn the wand">
    for notches in turns_of(play.shape) { <TurnButton notches={notches}/> }
  </div>
}

// Enter and Space click a button too, but the browser doesn't count those clicks.
fn press(side: Side, event: PointerEvent) {
  if event.click_count == 0 { moves.turn(side) } else { moves.turn_by_click(side, event) }
}

view TurnButton(notches: Int) {
  live side = play.shape.side_after(play.game.lowest, notches)
  live would_burst = play.game.would_burst(@side)
  live degrees = notches.abs() * 360 / play.shape.side_count

  <button
    class.pops={@would_burst}
    aria-label="Turn {@side.letter} down{if @would_burst { ", which pops the film" } else { "" }}"
    disabled={not play.game.can_turn(@side)}
    on.pointermove={hand.aim(@side)}
    on.pointerleave={hand.aim(none)}
    on.focus={hand.aim(@side)}
    on.blur={hand.aim(none)}
    on.click={press(@side, event)}
  >
    <strong>"{@side.letter} down"</strong>
    <small>
      if @would_burst {
        <Icon name={icons.triangle_alert}/>
        "pops"
      } else {
        <Icon name={if notches < 0 { icons.rotate_ccw } else { icons.rotate_cw }}/>
        "{@degrees}°"
      }
    </small>
  </button>
}

// The strip under the wand, and the buttons that take turns back.
import icons { Icon }
import ./motion
import ./moves
import ./play
import ./stars { Stars }
import ./turn_buttons { TurnButtons }

pub view Controls(on.next) {
  match motion.ending {
    :playing => <TurnButtons/>
    :matched => <Matched on.next={on.next()}/>
    :burst => <Popped/>
  }
}

view Popped() {
  <Ending title="Pop!" button="Take it back" on.go={moves.take_back()}>
    "A patch drained to zero."
  </Ending>
}

view Matched(on.next) {
  live wasted = play.effort.turns - play.puzzle.par

  <Ending
    title="Matched!"
    button={if play.next_puzzle is none { "See all films" } else { "Next film" }}
    on.go={on.next()}
  >
    <Stars count={play.stars}/>
    if @wasted > 0 { " {@wasted.with_noun("turn", "turns")} wasted" } else { " No turn wasted" }
    if play.effort.had_hint { ", with a hint." } else { ", and no hint." }
  </Ending>
}

view Ending(title: Str, button: Str, on.go, children: view()) {
  <div class="ending">
    <p role="alert"><strong>{title}</strong> " " <span>children()</span></p>
    <button class="primary" autofocus on.click={on.go()}>{button}</button>
  </div>
}

pub view Tools() {
  <div class="tools">
    <button disabled={not play.can_undo} on.click={moves.take_back()}>
      <Icon name={icons.undo_2}/>"Undo"
    </button>
    <button disabled={play.game.turns == 0} on.click={moves.dip_again()}>
      <Icon name={icons.droplets}/>"Dip again"
    </button>
    <button disabled={play.game.outcome() != :playing} on.click={moves.ask_for_hint()}>
      <Icon name={icons.lightbulb}/>"Hint"
    </button>
  </div>
}

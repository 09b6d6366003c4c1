// The strip under the wand, and the buttons that take turns back.
import icons { Icon }
import ./play
import ./turn_buttons { TurnButtons }

// The ending is announced once the picture has caught up with it.
pub view Controls() {
  if play.pose.seconds_since_end is none or play.game.outcome() == :playing {
    <TurnButtons/>
  } else if play.game.outcome() == :burst {
    <Ending title="Pop!" button="Take it back" on.go={play.take_back()}>
      "A patch drained to zero."
    </Ending>
  } else {
    <Ending title="Matched!" button="Next film" on.go={play.open_next_level()}>
      "It took {play.game.turns.with_noun("turn", "turns")}."
    </Ending>
  }
}

view Ending(title: Str, button: Str, on.go, children: view()) {
  <div class="ending">
    <p role="alert"><strong>{title}</strong> " " <span>children()</span></p>
    // This appears where the turn buttons were, so it ignores the second half of a double click.
    <button class="primary" autofocus on.click={if event.click_count < 2 { on.go() }}>
      {button}
    </button>
  </div>
}

pub view Tools() {
  <div class="tools">
    <button disabled={not play.can_undo} on.click={play.take_back()}>
      <Icon name={icons.undo_2}/>"Undo"
    </button>
    <button disabled={play.game.turns == 0} on.click={play.dip_again()}>
      <Icon name={icons.droplets}/>"Dip again"
    </button>
  </div>
}

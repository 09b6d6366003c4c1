// Moves the picture toward the game, a frame at a time.
import ./game { Outcome }
import ./hand
import ./play
import ./pose { Pose }

pub var pose = Pose.at_rest(play.game)

// The outcome, once the picture has caught up with it.
pub live ending = if @pose.seconds_since_end is none {
  Outcome.playing
} else {
  play.game.outcome()
}

pub fn skip_to_rest() { @pose = Pose.at_rest(play.game) }

task chase_the_game {
  var last_frame = await Window.next_frame()
  loop {
    now = await Window.next_frame()
    if Window.matches_media("(prefers-reduced-motion: reduce)") {
      skip_to_rest()
      if hand.held_angle is some(angle) { @pose.angle = angle }
    } else {
      // A hidden tab gets no frames, so a long gap counts as a short one.
      @pose.advance(play.game, min(now - last_frame, 250.0) / 1000.0, held_at: hand.held_angle)
    }

    last_frame = now
  }
}

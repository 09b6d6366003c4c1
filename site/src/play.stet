// The level that's being played, and all that a player can do to it.
import ./levels { levels }
import ./pose { Pose }
import ./shape { Side }
import ./wand { Wand }

pub var level_index = 0
pub var game = levels[0].dip()
pub var pose = Pose.at_rest(@game)

pub live level = levels[@level_index]
pub live wand = Wand(@level.dip().film)

pub fn turn(side: Side) { _ = @game.turn(side) }

task chase_the_game {
  var last_frame = await Window.next_frame()
  loop {
    now = await Window.next_frame()
    if Window.matches_media("(prefers-reduced-motion: reduce)") {
      @pose = Pose.at_rest(@game)
    } else {
      // A hidden tab gets no frames, so a long gap counts as a short one.
      @pose.advance(@game, min(now - last_frame, 250.0) / 1000.0)
    }

    last_frame = now
  }
}

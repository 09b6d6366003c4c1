// The level that's being played, and all that a player can do to it.
import extra/undo { History }
import ./game { Game }
import ./levels { levels }
import ./pose { Pose }
import ./shape { Side }
import ./wand { Wand }

pub var level_index = 0
pub var game = levels[0].dip()
pub var pose = Pose.at_rest(@game)
var history = History<Game>.new()

pub live level = levels[@level_index]
pub live wand = Wand(@level.dip().film)
pub live can_undo = @history.can_undo()

pub fn turn(side: Side) {
  turned = @game.after(side) else return
  @history.record(replace(edit @game, turned))
}

pub fn take_back() { @history.undo(edit @game) }

pub fn dip_again() {
  if @game.turns > 0 { @history.record(replace(edit @game, @level.dip())) }
}

pub fn open_level(index: Int) {
  @level_index = index
  @game = levels[index].dip()
  @pose = Pose.at_rest(@game)
  @history.clear()
}

pub fn open_next_level() { open_level((@level_index + 1) % levels.size) }

task chase_the_game {
  var last_frame = await Window.next_frame()
  loop {
    now = await Window.next_frame()
    if Window.matches_media("(prefers-reduced-motion: reduce)") {
      @pose = Pose.at_rest(@game)
    } else {
      // A hidden tab gets no frames, so a long gap counts as a short one.
      @pose.advance(@game, min(now - last_frame, 250.0) / 1000.0)
    }

    last_frame = now
  }
}

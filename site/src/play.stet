// The level that's being played, and all that a player can do to it.
import extra/undo { History }
import ./game { Game }
import ./grip { Grip }
import ./levels { levels }
import ./point { Point }
import ./pose { Pose }
import ./shape { Side }
import ./wand { Wand }

pub var level_index = 0
pub var game = levels[0].dip()
pub var pose = Pose.at_rest(@game)

// The side whose button the pointer or the focus is on.
var aimed: Side? = none
var grip: Grip? = none
var history = History<Game>.new()

pub live level = levels[@level_index]
pub live wand = Wand(@level.dip().film)
pub live can_undo = @history.can_undo()
live chosen = if @grip is some(grip) { grip.chosen_side(@level.shape) } else { @aimed }
pub live previewed: Side? = if @chosen is some(side) and @game.can_turn(side) { side } else { none }

pub fn aim(side: Side?) { @aimed = side }

pub fn grab(pointer: Int, point: Point) {
  if @grip is none and @game.outcome() == :playing { @grip = Grip(pointer, point, @pose.angle) }
}

pub fn drag(pointer: Int, point: Point) {
  if edit @grip is some(grip) and grip.pointer == pointer { grip.move_to(point) }
}

pub fn release(pointer: Int) {
  if @grip?.pointer != pointer { return }
  if @chosen is some(side) { turn(side) }
  let_go()
}

pub fn turn(side: Side) {
  if @game.after(side) is some(turned) { step_to(turned) }
}

fn step_to(take next: Game) {
  @history.record(replace(edit @game, next))
  let_go()
}

// Whatever the player was about to do no longer applies.
pub fn let_go() {
  @aimed = none
  @grip = none
}

pub fn take_back() {
  @history.undo(edit @game)
  let_go()
}

pub fn dip_again() {
  if @game.turns > 0 { step_to(@level.dip()) }
}

pub fn open_level(index: Int) {
  @level_index = index
  @game = levels[index].dip()
  @pose = Pose.at_rest(@game)
  @history.clear()
  let_go()
}

pub fn open_next_level() { open_level((@level_index + 1) % levels.size) }

task chase_the_game {
  var last_frame = await Window.next_frame()
  loop {
    now = await Window.next_frame()
    if Window.matches_media("(prefers-reduced-motion: reduce)") {
      @pose = Pose.at_rest(@game)
      if @grip is some(grip) { @pose.angle = grip.angle }
    } else {
      // A hidden tab gets no frames, so a long gap counts as a short one.
      @pose.advance(@game, min(now - last_frame, 250.0) / 1000.0, held_at: @grip?.angle)
    }

    last_frame = now
  }
}

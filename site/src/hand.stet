// The turn that the player is about to take, by holding the wand or by pointing at a button.
import ./grip { Grip }
import ./play
import ./point { Point }
import ./shape { Side }

pub type Gesture = drag(Side) | tap(Side)

// The side whose button the pointer or the focus is on.
var aimed: Side? = none
var grip: Grip? = none

live chosen = if @grip is some(grip) { grip.chosen_side(play.shape) } else { @aimed }
pub live previewed = if @chosen is some(side) and play.game.can_turn(side) { @chosen } else { none }
pub live held_angle = @grip?.angle

pub fn aim(side: Side?) { @aimed = side }

pub fn grab(pointer: Int, point: Point, wand_angle: F64) {
  if @grip is none and play.game.outcome() == :playing { @grip = Grip(pointer, point, wand_angle) }
}

pub fn drag(pointer: Int, point: Point) {
  if edit @grip is some(grip) and grip.pointer == pointer { grip.move_to(point) }
}

// Lets go if this is the pointer that holds the wand, and returns the turn that it asked for.
pub fn release(pointer: Int) -> Gesture? {
  if @grip?.pointer != pointer { return none }
  (side, was_dragging) = (@chosen, @grip?.is_dragging == true)
  let_go()
  if was_dragging { :drag(try side) } else { :tap(try side) }
}

pub fn let_go() {
  @aimed = none
  @grip = none
}

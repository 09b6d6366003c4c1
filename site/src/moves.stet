// All that a player can do to the open film, whether by a button, a key or the wand.
import ./advice { hint_for }
import ./double_press { note_turning_click, repeats_a_turn }
import ./hand
import ./motion
import ./play
import ./puzzle { Puzzle }
import ./shape { Side }
import ./shelf
import ./sounds

// The hint that's showing.
pub var hint: Text? = none

pub fn turn(side: Side) {
  if not play.take_step(:turn(side)) { return }
  forget_plans()
  sounds.drip()
}

pub fn turn_by_click(side: Side, click: PointerEvent) {
  if not play.game.can_turn(side) or repeats_a_turn(click) { return }
  note_turning_click(click)
  turn(side)
}

pub fn take_back() {
  play.take_step(:undo)
  forget_plans()
}

// This is a step that can be undone. After a match it's refused as a step, and begins a fresh try.
pub fn dip_again() {
  if play.take_step(:dip_again) {
    forget_plans()
  } else if play.game.outcome() == :matched {
    play.begin_fresh_try()
    show_opened_film()
  }
}

pub fn ask_for_hint() {
  play.take_step(:hint)
  if play.game.outcome() == :playing { @hint = hint_for(play.attempt).words() }
}

pub fn choose(choice: Puzzle) {
  if play.open_kept(choice) { show_opened_film() }
}

// The open film is always one that's listed, so this comes before the shelf lets a film go.
pub fn move_on_from(id: Str) {
  if play.puzzle.id == id { choose(shelf.library.in_place_of(id)) }
}

fn show_opened_film() {
  motion.skip_to_rest()
  forget_plans()
}

// Once the game has changed, whatever the player was about to do no longer applies.
fn forget_plans() {
  @hint = none
  hand.let_go()
}

// The film that's being played, and all that a player can do to it.
import ./advice { hint_for }
import ./double_press { note_turning_click, repeats_a_turn }
import ./game { Outcome }
import ./grip { Grip }
import ./journal { Journal, Step }
import ./point { Point }
import ./pose { Pose }
import ./puzzle { Puzzle, originals }
import ./saved
import ./saved_stars
import ./shape { Side }
import ./shelf
import ./slots
import ./sounds
import ./wand { Wand }

pub var puzzle = last_opened()
var journal = saved.kept_try(@puzzle)
pub var hint: Text? = none
pub var pose = Pose.at_rest(@journal.attempt.game)

// Whether the player has yet to do anything to the film since it was opened.
var is_untouched = true

// The side whose button the pointer or the focus is on.
var aimed: Side? = none
var grip: Grip? = none

live attempt = @journal.attempt
pub live game = @attempt.game
pub live effort = @attempt.effort
pub live shape = @puzzle.design.frame.shape
pub live is_original = originals.any(it => it.id == @puzzle.id)
pub live list = if @is_original { originals } else { shelf.library.own_puzzles() }
pub live position = @list.find_where(it => it.id == @puzzle.id) else panic("it's listed")
pub live next_puzzle: Puzzle? = @list.get(@position + 1)
pub live stars = @effort.stars(@puzzle.par)

// Colors blend within a pool, so two pools that meet at a corner mustn't share a letter.
pub live wand = Wand(@puzzle.design.tidied().film())

// The outcome, once the picture has caught up with it.
pub live ending = if @pose.seconds_since_end is none { Outcome.playing } else { @game.outcome() }
pub live can_undo = @attempt.can_undo()
live chosen = if @grip is some(grip) { grip.chosen_side(@shape) } else { @aimed }
pub live previewed: Side? = if @chosen is some(side) and @game.can_turn(side) { side } else { none }

fn last_opened() -> Puzzle {
  shelf.library.puzzles().first_where(it => it.saved_as == saved.last_opened) else originals[0]
}

pub fn aim(side: Side?) { @aimed = side }

pub fn grab(pointer: Int, point: Point) {
  if @grip is none and @game.outcome() == :playing { @grip = Grip(pointer, point, @pose.angle) }
}

pub fn drag(pointer: Int, point: Point) {
  if edit @grip is some(grip) and grip.pointer == pointer { grip.move_to(point) }
}

pub fn release(event: PointerEvent) {
  if @grip?.pointer != event.id { return }
  if @chosen is some(side) {
    if @grip?.is_dragging == true { turn(side) } else { turn_by_click(side, event) }
  }

  let_go()
}

// Returns false if the step changes nothing. Even then, what had no room is tried again.
fn take_step(step: Step) -> ignorable Bool {
  slots.retry()
  if not @journal.add(step) { return false }
  saved.keep_try(@puzzle, @journal)
  @is_untouched = false
  true
}

pub fn turn(side: Side) {
  if not take_step(:turn(side)) { return }
  forget_plans()
  sounds.drip()
  if @game.outcome() == :matched { saved_stars.record(@puzzle, @stars) }
}

pub fn turn_by_click(side: Side, click: PointerEvent) {
  if not @game.can_turn(side) or repeats_a_turn(click) { return }
  note_turning_click(click)
  turn(side)
}

// Once the game has changed, whatever the player was about to do no longer applies.
fn forget_plans() {
  @hint = none
  let_go()
}

pub fn let_go() {
  @aimed = none
  @grip = none
}

pub fn take_back() {
  take_step(:undo)
  forget_plans()
}

// This is a step that can be undone. After a match it's refused as a step, and begins a fresh try.
pub fn dip_again() {
  if take_step(:dip_again) {
    forget_plans()
  } else if @game.outcome() == :matched {
    open(@puzzle, Journal(@puzzle.dip()))
    saved.set_last_opened(@puzzle)
    saved.keep_try(@puzzle, @journal)
  }
}

pub fn choose(choice: Puzzle) {
  // Even if it's open here, another tab may have opened another since.
  saved.set_last_opened(choice)
  kept = saved.kept_try(choice)
  if choice != @puzzle or kept.steps != @journal.steps { open(choice, kept) }
}

// The open film is always one that's listed, so this comes before the shelf lets a film go.
pub fn move_on_from(id: Str) {
  if @puzzle.id == id { choose(shelf.library.in_place_of(id)) }
}

// Another tab may have saved the open film by another name.
pub fn take_listed_name() {
  @puzzle = shelf.library.find(@puzzle.id) else panic("it's listed")
}

fn open(take choice: Puzzle, take opened: Journal) {
  @puzzle = choice
  @journal = opened
  @is_untouched = true
  @pose = Pose.at_rest(@game)
  forget_plans()
}

pub fn ask_for_hint() {
  take_step(:hint)
  if @game.outcome() == :playing { @hint = hint_for(@attempt).words() }
}

task announce_ending {
  restart on @ending

  // A film that's opened popped doesn't pop again.
  if not @is_untouched { sounds.announce(@ending) }
}

task chase_the_game {
  var last_frame = await Window.next_frame()
  loop {
    now = await Window.next_frame()
    if Window.matches_media("(prefers-reduced-motion: reduce)") {
      @pose = Pose.at_rest(@game)
      if @grip is some(grip) { @pose.angle = grip.angle }
    } else {
      // A hidden tab gets no frames, so a long gap counts as a short one.
      @pose.advance(@game, min(now - last_frame, 250.0) / 1000.0, held_at: @grip?.angle)
    }

    last_frame = now
  }
}

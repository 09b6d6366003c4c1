// The open film and its try. Players change them through moves.stet, which keeps the hand, the
// picture and the sounds in step.
import ./journal { Journal, Step }
import ./puzzle { Puzzle, originals }
import ./saved
import ./saved_stars
import ./shelf
import ./slots
import ./wand { Wand }

pub var puzzle = last_opened()
var journal = saved.kept_try(@puzzle)

// Whether the player has yet to do anything to the film since it was opened.
pub var is_untouched = true

pub live attempt = @journal.attempt
pub live game = @attempt.game
pub live effort = @attempt.effort
pub live can_undo = @attempt.can_undo()
pub live stars = @effort.stars(@puzzle.par)
pub live shape = @puzzle.design.frame.shape
pub live is_original = originals.any(it => it.id == @puzzle.id)
pub live list = if @is_original { originals } else { shelf.library.own_puzzles() }
pub live position = @list.find_where(it => it.id == @puzzle.id) else panic("it's listed")
pub live next_puzzle: Puzzle? = @list.get(@position + 1)

// Colors blend within a pool, so two pools that meet at a corner mustn't share a letter.
pub live wand = Wand(@puzzle.design.tidied().film())

// Returns false if the step changes nothing. Even then, what had no room is tried again.
pub fn take_step(step: Step) -> ignorable Bool {
  slots.retry()
  if not @journal.add(step) { return false }
  @is_untouched = false
  saved.keep_try(@puzzle, @journal)
  if step is :turn(_) and @game.outcome() == :matched { saved_stars.record(@puzzle, @stars) }
  true
}

pub fn begin_fresh_try() {
  open(@puzzle, Journal(@puzzle.dip()))
  saved.set_last_opened(@puzzle)
  saved.keep_try(@puzzle, @journal)
}

// Opens a film with its kept try. Returns false if that's just what was open already.
pub fn open_kept(choice: Puzzle) -> Bool {
  // Even if it's open here, another tab may have opened another since.
  saved.set_last_opened(choice)
  kept = saved.kept_try(choice)
  if choice == @puzzle and kept.steps == @journal.steps { return false }
  open(choice, kept)
  true
}

// Another tab may have saved the open film by another name.
pub fn take_listed_name() {
  @puzzle = shelf.library.find(@puzzle.id) else panic("it's listed")
}

fn open(take choice: Puzzle, take opened: Journal) {
  @puzzle = choice
  @journal = opened
  @is_untouched = true
}

fn last_opened() -> Puzzle {
  shelf.library.puzzles().first_where(it => it.saved_as == saved.last_opened) else originals[0]
}

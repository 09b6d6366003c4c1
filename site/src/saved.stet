// Reads and changes each of the keeper's items, as a value of its own type.
import ./design { Design }
import ./item { first_draft }
import ./journal { Journal, Step, resume }
import ./keeper
import ./puzzle { Puzzle, originals }

pub live draft: Design = match keeper.value_of(:draft) {
  some(:draft(design)) => design
  else => first_draft
}

pub fn set_draft(design: Design) { keeper.change(:draft(design)) }

pub live is_muted = keeper.value_of(:muted) is some(:muted(true))

pub fn toggle_sound() { keeper.change(:muted(not @is_muted)) }

// The `saved_as` of the film that was last opened, which may since have been removed.
pub live last_opened: Text = match keeper.value_of(:last_opened) {
  some(:last_opened(saved_as)) => saved_as
  else => originals[0].saved_as
}

pub fn set_last_opened(puzzle: Puzzle) { keeper.change(:last_opened(puzzle.saved_as)) }

pub fn kept_steps(saved_as: Str) -> List<Step> {
  if keeper.value_of(:steps(saved_as)) is some(:steps(_, steps)) { steps } else { [] }
}

pub fn kept_try(puzzle: Puzzle) -> Journal { resume(puzzle.dip(), kept_steps(puzzle.saved_as)) }

pub fn keep_try(puzzle: Puzzle, journal: Journal) {
  keeper.change(:steps(puzzle.saved_as, journal.steps))
}

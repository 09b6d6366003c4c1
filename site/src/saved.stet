// What the browser remembers of play between visits.
import json
import ./journal { Journal, Step, resume }
import ./keeper
import ./progress { Progress, StarCount }
import ./puzzle { Puzzle, originals }
import ./shelf

// The last progress that this tab could read from storage.
var stored = stored_progress() else Progress {}

// The stars that this tab has won since it was loaded.
var won = Progress {}

// Storage may lack a star that was won here: it was full, or another tab saved at the same moment.
pub live has_unsaved_stars = @won.best.any((name, count) => @stored.stars(name) < count)
pub live is_muted = json.try_decode<Bool>(keeper.text_of(:muted)) else panic("it has been read")

pub fn toggle_sound() { keeper.change(:muted, json.encode(not @is_muted)) }

pub fn stars(puzzle: Puzzle) -> StarCount {
  max(@stored.stars(puzzle.saved_as), @won.stars(puzzle.saved_as))
}

pub fn record_match(puzzle: Puzzle, count: StarCount) { @won.record(puzzle.saved_as, count) }

pub fn take_in_stars() { @stored = stored_progress() else return }

fn stored_progress() -> Progress? {
  json.try_decode<Progress>(Storage.get(:local, "progress") else return Progress {})
}

// What storage has now, with the stars that were won here.
pub fn pooled_progress() -> Progress {
  take_in_stars()
  var pooled = copy @stored
  pooled.pool(@won)
  pooled
}

pub fn last_opened() -> Puzzle {
  saved_as = keeper.text_of(:last_opened)
  shelf.library.puzzles().first_where(puzzle => puzzle.saved_as == saved_as) else originals[0]
}

pub fn set_last_opened(puzzle: Puzzle) { keeper.change(:last_opened, puzzle.saved_as) }

pub fn kept_steps(saved_as: Str) -> List<Step> {
  json.try_decode<List<Step>>(keeper.text_of(:steps(saved_as))) else panic("it has been read")
}

pub fn kept_try(puzzle: Puzzle) -> Journal { resume(puzzle.dip(), kept_steps(puzzle.saved_as)) }

pub fn keep_try(puzzle: Puzzle, journal: Journal) {
  keeper.change(:steps(puzzle.saved_as), json.encode(journal.steps))
}

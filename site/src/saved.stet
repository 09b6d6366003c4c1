// What the browser remembers of play between visits.
import json
import ./design { Design }
import ./journal { Journal, Step, resume }
import ./keeper
import ./puzzle { Puzzle, originals }
import ./shelf

live draft_text = keeper.text_of(:draft)
pub live draft = json.try_decode<Design>(@draft_text) else panic("it has been read")
pub live is_muted = json.try_decode<Bool>(keeper.text_of(:muted)) else panic("it has been read")

pub fn set_draft(design: Design) { keeper.change(:draft, json.encode(design)) }

pub fn toggle_sound() { keeper.change(:muted, json.encode(not @is_muted)) }

pub fn last_opened() -> Puzzle {
  saved_as = keeper.text_of(:last_opened)
  shelf.library.puzzles().first_where(puzzle => puzzle.saved_as == saved_as) else originals[0]
}

pub fn set_last_opened(puzzle: Puzzle) { keeper.change(:last_opened, puzzle.saved_as) }

pub fn kept_steps(saved_as: Str) -> List<Step> {
  json.try_decode<List<Step>>(keeper.text_of(:steps(saved_as))) else panic("it has been read")
}

pub fn kept_try(puzzle: Puzzle) -> Journal { resume(puzzle.dip(), kept_steps(puzzle.saved_as)) }

pub fn keep_try(puzzle: Puzzle, journal: Journal) {
  keeper.change(:steps(puzzle.saved_as), json.encode(journal.steps))
}

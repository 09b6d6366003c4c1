// What the browser remembers between visits.
import json
import storage
import ./journal { Journal, Step, resume }
import ./progress { Progress, StarCount }
import ./puzzle { Puzzle, originals }
import ./shelf

live progress = storage.slot("progress", Progress {}, on.outside_change: save_missing_stars())
live muted = storage.slot("muted", false)

// The stars that this tab has won since it was loaded.
var won = Progress {}

// The steps of each film's try, by its `saved_as`. `TrySlots` keeps these and storage in step, even
// for a film that has been removed, since it may come back.
pub var tries = Map.of(shelf.library.puzzles(), puzzle => (puzzle.saved_as, stored_steps(puzzle)))

// How many chances there have been to save what had no room. Whatever saves tries again at each.
pub var chances = 0

pub live is_muted = @muted.value

pub fn save_all() { @chances += 1 }

task save_again {
  restart on @chances

  if @muted.has_failed {
    @muted.change(_ => {})
  }

  if @progress.has_failed {
    @progress.change(_ => {})
  }

  save_missing_stars()
}

pub fn toggle_sound() { @muted.set(not @is_muted) }

pub fn stars(puzzle: Puzzle) -> StarCount { @progress.value.stars(puzzle.saved_as) }

pub fn record_match(puzzle: Puzzle, count: StarCount) {
  @won.record(puzzle.saved_as, count)
  @progress.change(it => it.record(puzzle.saved_as, count))
  save_missing_stars()
}

// Storage may lack a star that was won here: it was full, or another tab saved at the same moment.
// `change` can't mend the first, since it goes on failing once another tab has saved too.
fn save_missing_stars() {
  stored = json.try_decode<Progress>(Storage.get(:local, "progress") else "") else Progress {}
  if @won.best.all((name, count) => stored.stars(name) >= count) { return }
  var pooled = copy @progress.value
  pooled.pool(stored)
  pooled.pool(@won)
  @progress.set(pooled)
}

pub fn last_opened() -> Puzzle {
  shelf.library.puzzles().first_where(puzzle => puzzle.saved_as == @progress.value.current_level)
    else originals[0]
}

pub fn set_last_opened(puzzle: Puzzle) {
  @progress.change(it => it.current_level = puzzle.saved_as)
  save_missing_stars()
}

pub fn kept_try(puzzle: Puzzle) -> Journal { resume(puzzle.dip(), @tries[puzzle.saved_as]) }

// A film that joins the library may have a try already, from another tab or from before some
// damage.
pub fn read_new_tries() {
  for film in shelf.library.own {
    puzzle = film.puzzle
    if not @tries.has(puzzle.saved_as) { @tries[puzzle.saved_as] = stored_steps(puzzle) }
  }
}

pub fn keep_try(puzzle: Puzzle, journal: Journal) { @tries[puzzle.saved_as] = journal.steps }

// Each try has a key of its own, so neither another tab's save nor damage to one can cost another.
fn key_of(saved_as: Str) -> Text { "try/{saved_as}" }

// The first film is opened before any view is drawn, so it can't wait for its slot.
fn stored_steps(puzzle: Puzzle) -> List<Step> {
  text = Storage.get(:local, key_of(puzzle.saved_as)) else return []
  json.try_decode<List<Step>>(text) else []
}

// This draws nothing. A view is the only way to have a slot for each item of a list.
pub view TrySlots() {
  for saved_as in @tries.keys() { <TrySlot saved_as={saved_as}/> }
}

view TrySlot(saved_as: Str) {
  live slot = storage.slot(key_of(saved_as), List<Step>(), on.outside_change: take_in())

  fn take_in() { @tries[saved_as] = @slot.value }

  // A tab that's frozen, or in the back/forward cache, doesn't hear of other tabs' saves.
  task catch_up {
    loop {
      await Window.wait_for(["visibilitychange"])
      @slot.read_again()
    }
  }

  task save {
    restart on @tries, @chances

    if @tries[saved_as] != @slot.value {
      @slot.set(@tries[saved_as])
    } else if @slot.has_failed {
      // There may be room by now. Unlike `set`, this won't erase another tab's later change.
      @slot.change(_ => {})
    }
  }
}

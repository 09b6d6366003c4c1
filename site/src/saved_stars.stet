// Each film's best result. Tabs merge their stars, so no tab's save can lose another's.
import json
import ./progress { Progress, StarCount }
import ./puzzle { Puzzle }
import ./storage_keys { progress_key }

// The last progress that this tab could read from storage.
var stored = read_progress() else Progress {}

// The stars that this tab has won since it was loaded.
var won = Progress {}

// Storage may lack a star that was won here: it was full, or another tab saved at the same moment.
pub live has_unsaved = @won.best.any((saved_as, count) => @stored.stars(saved_as) < count)

pub fn best(puzzle: Puzzle) -> StarCount {
  max(@stored.stars(puzzle.saved_as), @won.stars(puzzle.saved_as))
}

pub fn record(puzzle: Puzzle, count: StarCount) { @won.record(puzzle.saved_as, count) }

pub fn reread() { @stored = read_progress() else return }

// Has `write` save what storage has now, with the stars that were won here.
pub fn save(write: fn(Progress)) {
  reread()
  var pooled = copy @stored
  pooled.pool(@won)
  write(pooled)
  reread()
}

fn read_progress() -> Progress? {
  json.try_decode<Progress>(Storage.get(:local, progress_key) else return Progress {})
}

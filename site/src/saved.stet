// What the browser remembers between visits.
import json
import storage
import ./journal { Journal, Step, resume }
import ./levels { Level, levels }
import ./progress { Progress, StarCount }

live progress = storage.slot("progress", Progress {}, on.outside_change: save_missing_stars())
live muted = storage.slot("muted", false)

// The stars that this tab has won since it was loaded.
var won = Progress {}

// The steps of each film's try, by the film's name. `TrySlots` keeps these and storage in step.
var tries = Map.of(levels, level => (level.name, stored_steps(level)))

pub live is_muted = @muted.value

pub fn toggle_sound() { @muted.set(not @is_muted) }

pub fn stars(level: Level) -> StarCount { @progress.value.stars(level.name) }

pub fn record_match(level: Level, count: StarCount) {
  @won.record(level.name, count)
  @progress.change(it => it.record(level.name, count))
  save_missing_stars()
}

// Storage may lack a star that was won here: it was full, or another tab saved at the same moment.
// `change` can't mend the first, since it goes on failing once another tab has saved too.
fn save_missing_stars() {
  stored = json.try_decode<Progress>(Storage.get(:local, "progress") else "") else Progress {}
  if @won.best.all((name, count) => stored.stars(name) >= count) { return }
  var pooled = copy @progress.value
  pooled.pool(stored)
  pooled.pool(@won)
  @progress.set(pooled)
}

pub fn current_level() -> Int {
  levels.find_where(level => level.name == @progress.value.current_level) else 0
}

pub fn set_current_level(level: Level) {
  @progress.change(it => it.current_level = level.name)
  save_missing_stars()
}

pub fn kept_try(level: Level) -> Journal { resume(level.dip(), @tries[level.name]) }

pub fn keep_try(level: Level, journal: Journal) {
  @tries[level.name] = journal.steps
  save_missing_stars()
}

// Each try has a key of its own, so neither another tab's save nor damage to one can cost another.
fn key_of(level: Level) -> Text { "try/{level.name}" }

// The first film is opened before any view is drawn, so it can't wait for its slot.
fn stored_steps(level: Level) -> List<Step> {
  text = Storage.get(:local, key_of(level)) else return []
  json.try_decode<List<Step>>(text) else []
}

// This draws nothing. A view is the only way to have a slot for each item of a list.
pub view TrySlots() {
  for level in levels key level.name { <TrySlot level={level}/> }
}

view TrySlot(level: Level) {
  live slot = storage.slot(key_of(level), List<Step>(), on.outside_change: take_in())

  fn take_in() { @tries[level.name] = @slot.value }

  // A tab that's frozen, or in the back/forward cache, doesn't hear of other tabs' saves.
  task catch_up {
    loop {
      await Window.wait_for(["visibilitychange"])
      @slot.read_again()
    }
  }

  task save {
    restart on @tries

    if @tries[level.name] != @slot.value {
      @slot.set(@tries[level.name])
    } else if @slot.has_failed {
      // There may be room by now. Unlike `set`, this won't erase another tab's later change.
      @slot.change(_ => {})
    }
  }
}

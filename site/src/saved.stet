// What the browser remembers between visits.
import json
import storage
import ./journal { Journal, Step, resume }
import ./levels { Level, levels }
import ./progress { Progress, StarCount }

live progress = storage.slot("progress", Progress {})
live muted = storage.slot("muted", false)

// The steps of each film's try, by the film's name. `TrySlots` keeps these and storage in step.
var tries = Map.of(levels, level => (level.name, stored_steps(level)))

pub live is_muted = @muted.value

pub fn toggle_sound() { @muted.set(not @is_muted) }

pub fn stars(level: Level) -> StarCount { @progress.value.stars(level.name) }

pub fn record_match(level: Level, count: StarCount) {
  @progress.change(it => it.record(level.name, count))
}

pub fn current_level() -> Int {
  levels.find_where(level => level.name == @progress.value.current_level) else 0
}

pub fn set_current_level(level: Level) { @progress.change(it => it.current_level = level.name) }

pub fn kept_try(level: Level) -> Journal { resume(level.dip(), @tries[level.name]) }

pub fn keep_try(level: Level, journal: Journal) { @tries[level.name] = journal.steps }

// Each try has a key of its own, so neither another tab's save nor damage to one can cost another.
fn key_of(level: Level) -> Text { "try/{level.name}" }

// The first film is opened before any view is drawn, so it can't wait for its slot.
fn stored_steps(level: Level) -> List<Step> {
  text = Storage.get(:local, key_of(level)) else return []
  json.try_decode<List<Step>>(text) else []
}

// This draws nothing. A view is the only way to have a slot for each item of a list.
pub view TrySlots() {
  for level in levels key level.name { <TrySlot level={level}/> }
}

view TrySlot(level: Level) {
  live slot = storage.slot(key_of(level), List<Step>(), on.outside_change: take_in())

  fn take_in() { @tries[level.name] = @slot.value }

  // A tab that's frozen, or in the back/forward cache, doesn't hear of other tabs' saves.
  task catch_up {
    loop {
      await Window.wait_for(["visibilitychange"])
      @slot.read_again()
    }
  }

  task save {
    restart on @tries

    if @tries[level.name] != @slot.value {
      @slot.set(@tries[level.name])
    } else if @slot.has_failed {
      // There may be room by now. Unlike `set`, this won't erase another tab's later change.
      @slot.change(_ => {})
    }
  }
}

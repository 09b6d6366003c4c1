// What the browser remembers between visits.
import storage
import ./levels { Level, levels }
import ./progress { Progress, StarCount }

live progress = storage.slot("progress", Progress {})
live muted = storage.slot("muted", false)

pub live is_muted = @muted.value

pub fn toggle_sound() { @muted.set(not @is_muted) }

pub fn stars(level: Level) -> StarCount { @progress.value.stars(level.name) }

pub fn record_match(level: Level, count: StarCount) {
  @progress.change(it => it.record(level.name, count))
}

pub fn current_level() -> Int {
  levels.find_where(level => level.name == @progress.value.current_level) else 0
}

pub fn set_current_level(level: Level) { @progress.change(it => it.current_level = level.name) }

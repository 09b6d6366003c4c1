// What a player has achieved.
import json { Json }

pub const most_stars = 3

pub type StarCount = Int where 0 <= it <= most_stars

// All that has gone into a film since it was opened, including turns that were taken back.
pub data Effort { turns: Int = 0, had_hint: Bool = false }

// A match earns one star, another if it needed no hint, and another if no turn was wasted.
pub fn Effort.stars(self, par: Int) -> StarCount {
  1 + (if @had_hint { 0 } else { 1 }) + (if @turns <= par { 1 } else { 0 })
}

// Levels are known by their names, so that they can be reordered.
pub data Progress { best: Map<Text, StarCount> = Map(), current_level: Text = "" }
Progress is Json

pub fn Progress.stars(self, level: Str) -> StarCount { @best.get(level) else 0 }

pub fn Progress.record(edit self, level: Str, stars: StarCount) {
  claim @stars(level) == max(stars, old @stars(level))

  // Playing on never takes a star away, from any level.
  claim every name, best in old @best { @stars(name) >= best }

  if stars > @stars(level) { @best[level] = stars }
}

expect [3, 4].map(turns => Effort { turns }.stars(3)) == [3, 2]
expect [3, 4].map(turns => Effort { turns, had_hint: true }.stars(3)) == [2, 1]

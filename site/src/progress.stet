// What a player has achieved.
import json { Json }

pub const most_stars = 3

pub type StarCount = Int where 0 <= it <= most_stars

// All that has gone into a try, including turns that were taken back.
pub data Effort { turns: Int = 0, had_hint: Bool = false }

pub fn Effort.is_spent(self) -> Bool { @turns > 0 or @had_hint }

// A match earns one star, another if it needed no hint, and another if no turn was wasted.
pub fn Effort.stars(self, par: Int) -> StarCount {
  claim result >= 1
  claim (result == 3) == (@turns <= par and not @had_hint)
  claim (result == 1) == (@turns > par and @had_hint)

  1 + (if @had_hint { 0 } else { 1 }) + (if @turns <= par { 1 } else { 0 })
}

// Nobody gains a star by taking more turns or more help.
pub proof fn more_effort_earns_no_more(less: Effort, more: Effort, par: Int) {
  require less.turns <= more.turns, more.had_hint or not less.had_hint
  claim more.stars(par) <= less.stars(par)
}

// Levels are known by their names, so that they can be reordered.
pub data Progress { best: Map<Text, StarCount> = Map(), current_level: Text = "" }
Progress is Json

pub fn Progress.stars(self, level: Str) -> StarCount {
  claim if @best.has(level) { result == @best[level] } else { result == 0 }

  @best.get(level) else 0
}

pub fn Progress.record(edit self, level: Str, stars: StarCount) {
  claim @stars(level) == max(stars, old @stars(level))

  // Playing on never takes a star away, from any level.
  claim every name, best in old @best { @stars(name) >= best }

  // Nor does it give one to another level.
  claim every name: Text { name == level or @stars(name) == (old self).stars(name) }

  if stars > @stars(level) { @best[level] = stars }
}

// Takes in the stars of another record, and keeps the better result on each level.
pub fn Progress.pool(edit self, other: Progress) {
  claim every name: Text {
    @stars(name) == max((old self).stars(name), other.stars(name))
  }

  claim @current_level == old @current_level

  for name, stars in other.best { @record(name, stars) }
}

expect [3, 4].map(turns => Effort { turns }.stars(3)) == [3, 2]
expect [3, 4].map(turns => Effort { turns, had_hint: true }.stars(3)) == [2, 1]

// What a player has achieved.
import json { Json }

pub const most_stars = 3

pub type StarCount = Int where 0 <= it <= most_stars

// All that has gone into a try, including turns that were taken back.
pub data Effort { turns: Int = 0, had_hint: Bool = false }

pub fn Effort.is_spent(self) -> Bool { @turns > 0 or @had_hint }

// A match earns one star, another if it needed no hint, and another if no turn was wasted.
pub fn Effort.stars(self, par: Int) -> StarCount {
  claim result >= 1
  claim (result == 3) == (@turns <= par and not @had_hint)
  claim (result == 1) == (@turns > par and @had_hint)

  1 + (if @had_hint { 0 } else { 1 }) + (if @turns <= par { 1 } else { 0 })
}

// Nobody gains a star by taking more turns or more help.
pub proof fn more_effort_earns_no_more(less: Effort, more: Effort, par: Int) {
  require less.turns <= more.turns, more.had_hint or not less.had_hint
  claim more.stars(par) <= less.stars(par)
}

// Each film is known here by its puzzle's `saved_as`: the name of one of the 18, or else its id.
pub data Progress { best: Map<Text, StarCount> = Map(), last_opened: Text = "" }
Progress is Json { last_opened as "current_level" }

pub fn Progress.stars(self, saved_as: Str) -> StarCount {
  claim if @best.has(saved_as) { result == @best[saved_as] } else { result == 0 }

  @best.get(saved_as) else 0
}

pub fn Progress.record(edit self, saved_as: Str, stars: StarCount) {
  claim @stars(saved_as) == max(stars, old @stars(saved_as))

  // Playing on never takes a star away, from any film.
  claim every any_film, best in old @best { @stars(any_film) >= best }

  // Nor does it give one to another film.
  claim every other: Text {
    other == saved_as or @stars(other) == (old self).stars(other)
  }

  if stars > @stars(saved_as) { @best[saved_as] = stars }
}

// Takes in the stars of another record, and keeps the better result on each film.
pub fn Progress.pool(edit self, other: Progress) {
  claim every saved_as: Text {
    @stars(saved_as) == max((old self).stars(saved_as), other.stars(saved_as))
  }

  claim @last_opened == old @last_opened

  for saved_as, stars in other.best { @record(saved_as, stars) }
}

expect [3, 4].map(turns => Effort { turns }.stars(3)) == [3, 2]
expect [3, 4].map(turns => Effort { turns, had_hint: true }.stars(3)) == [2, 1]

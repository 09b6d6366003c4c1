// All the films that a player has: the 18, and their own.
import ./puzzle { Puzzle, originals }

pub data OwnFilm { puzzle: Puzzle, saved_at: Moment }

pub type Library { pub readonly own: List<OwnFilm> }
  // They're oldest first, and no film is here twice.
  claim every later, film in @own {
    every earlier in 0..later {
      @own[earlier].saved_at <= film.saved_at and @own[earlier].puzzle.id != film.puzzle.id
    }
  }
  claim every film in @own {
    every puzzle in originals { puzzle.id != film.puzzle.id }
  }

pub fn Library.new() -> Library { Library { own: [] } }

pub fn Library.own_puzzles(self) -> List<Puzzle> { @own.map(film => film.puzzle) }

pub fn Library.puzzles(self) -> List<Puzzle> { originals + @own_puzzles() }

// The film that has this wand, threads, dip and picture, whatever its name.
pub fn Library.find(self, id: Str) -> Puzzle? {
  claim (result is not none) == @has(id)
  claim if result is some(puzzle) { puzzle.id == id }

  if originals.first_where(puzzle => puzzle.id == id) is some(puzzle) { return puzzle }
  @own.first_where(film => film.puzzle.id == id)?.puzzle
}

// Puts a film in its place, oldest first. Returns false if it's already here.
pub fn Library.add(edit self, take film: OwnFilm) -> Bool {
  claim result == not (old self).has(film.puzzle.id)
  claim if result { @own.has(film) and @own.size == old @own.size + 1 } else { @own == old @own }

  // Every film that was here still is, with its own name.
  claim every other in old @own { @own.has(other) }

  if @find(film.puzzle.id) is not none { return false }
  place = @own.find_where(other => other.saved_at > film.saved_at) else @own.size
  @own.insert(place, film)
  true
}

// When a new film counts as saved. It's after all the others, even if the clock has been set back.
pub fn Library.time_for_new_film(self, now: Moment) -> Moment {
  claim every film in @own { film.saved_at <= result }

  if @own.last() is some(newest) { max(now, newest.saved_at + 1ms) } else { now }
}

spec fn Library.has(self, id: Str) -> Bool {
  (any puzzle in originals { puzzle.id == id }) or any film in @own { film.puzzle.id == id }
}

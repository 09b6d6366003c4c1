// All the films that a player has: the 18, and their own.
import ./puzzle { Puzzle, originals }

pub data OwnFilm { puzzle: Puzzle, saved_at: Moment }

pub type Library { pub readonly own: List<OwnFilm> }
  // They're oldest first, and no film is here twice.
  claim every later, film in @own {
    every earlier in 0..later {
      @own[earlier].saved_at <= film.saved_at and @own[earlier].puzzle.id != film.puzzle.id
    }
  }
  claim every film in @own {
    every puzzle in originals { puzzle.id != film.puzzle.id }
  }

pub fn Library.new() -> Library { Library { own: [] } }

pub fn Library.own_puzzles(self) -> List<Puzzle> { @own.map(film => film.puzzle) }

pub fn Library.puzzles(self) -> List<Puzzle> { originals + @own_puzzles() }

// The film that has this wand, threads, dip and picture, whatever its name.
pub fn Library.find(self, id: Str) -> Puzzle? {
  claim (result is not none) == @has(id)
  claim if result is some(puzzle) { puzzle.id == id }

  if originals.first_where(puzzle => puzzle.id == id) is some(puzzle) { return puzzle }
  @own.first_where(film => film.puzzle.id == id)?.puzzle
}

// Puts a film in its place, oldest first. Returns false if it's already here.
pub fn Library.add(edit self, take film: OwnFilm) -> Bool {
  claim result == not (old self).has(film.puzzle.id)
  claim if result { @own.has(film) and @own.size == old @own.size + 1 } else { @own == old @own }

  // Every film that was here still is, with its own name.
  claim every other in old @own { @own.has(other) }

  if @find(film.puzzle.id) is not none { return false }
  place = @own.find_where(other => other.saved_at > film.saved_at) else @own.size
  @own.insert(place, film)
  true
}

// Takes out one of the player's own films, if it's here.
pub fn Library.remove(edit self, id: Str) {
  claim @own == (old @own).filter(film => film.puzzle.id != id)

  // It's gone, and no other film is lost with it.
  claim every film in @own { film.puzzle.id != id }
  claim every other in old @own { other.puzzle.id == id or @own.has(other) }

  @own.retain(film => film.puzzle.id != id)
}

// The film to open when one of the player's own is removed: the next, or else the one before, or
// else the first of the 18.
pub fn Library.in_place_of(self, id: Str) -> Puzzle {
  claim every place, film in @own {
    if film.puzzle.id == id {
      if place + 1 < @own.size {
        result == @own[place + 1].puzzle
      } else {
        result == if place > 0 { @own[place - 1].puzzle } else { originals[0] }
      }
    }
  }

  // It's a film that will still be there.
  claim result.id != id and @has(result.id)

  place = @own.find_where(film => film.puzzle.id == id) else panic("it's one of the player's own")
  if @own.size == 1 { return originals[0] }
  @own[if place == @own.size - 1 { place - 1 } else { place + 1 }].puzzle
}

// When a new film counts as saved. It's after all the others, even if the clock has been set back.
pub fn Library.time_for_new_film(self, now: Moment) -> Moment {
  claim every film in @own { film.saved_at <= result }

  if @own.last() is some(newest) { max(now, newest.saved_at + 1ms) } else { now }
}

spec fn Library.has(self, id: Str) -> Bool {
  (any puzzle in originals { puzzle.id == id }) or any film in @own { film.puzzle.id == id }
}

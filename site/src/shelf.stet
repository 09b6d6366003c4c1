// Keeps the player's own films in the browser. Each has a key of its own, so neither another tab's
// save nor damage to one can cost another.
import json { Json }
import storage
import ./design { read_design }
import ./keeper
import ./library { Library, OwnFilm }
import ./news
import ./puzzle { Name, Puzzle, make_puzzle }

// A film's key is this and its id, which spells out its design. Its par is never stored.
pub const prefix = "film/"

data Label { name: Name, saved_at: Moment }
Label is Json

pub var library = with_stored_films(Library())

// The ids of the films that `FilmSlots` has yet to save, and how often each has been added.
var unsaved = Map<Text, Int>()

pub live has_unsaved = not @unsaved.is_empty()

// Returns false if the film was already here.
pub fn add(puzzle: Puzzle) -> Bool {
  is_new = @library.add(OwnFilm { puzzle, saved_at: @library.time_for_new_film(Clock.now()) })

  // One that was here may have been damaged in storage since this tab read it.
  if @library.own.any(film => film.puzzle.id == puzzle.id) {
    @unsaved.get_or_insert(puzzle.id, 0) += 1
  }

  is_new
}

// Removes a film for every tab. Its stars and its try are kept, in case it comes back.
pub fn remove(id: Str) {
  // Deleting a key needs no room.
  _ = Storage.set(:local, "{prefix}{id}", none)
  news.tell_of_removal(id)
  forget(id)
}

// Takes a film off this tab's list alone.
pub fn forget(id: Str) {
  @library.remove(id)
  _ = cancel_save(id)
}

// Returns false if the film wasn't waiting to be saved.
pub fn cancel_save(id: Str) -> Bool { @unsaved.swap_remove(id) is not none }

// Lists the films that other tabs have saved. Those that they've removed stay until `forget`.
pub fn reread() {
  @unsaved.retain((id, _) => stored_label(id) is none)
  @library = with_stored_films(@library)
}

// A damaged film still has its key, and one that had no room never had one.
pub fn removed_elsewhere() -> List<Text> {
  ids = @library.own.map(film => film.puzzle.id)
  ids.filter(id => Storage.get(:local, "{prefix}{id}") is none and not @unsaved.has(id))
}

fn with_stored_films(take known: Library) -> Library {
  for key in Storage.keys(:local) {
    id = key.strip_prefix(prefix) else continue
    label = stored_label(id) else continue
    if known.own.any(film => film.puzzle.id == id and label_of(film) == label) { continue }
    film = labeled_film(id, label) else continue

    // One that's known by another label was removed and saved again, unheard.
    known.remove(id)
    _ = known.add(film)
  }

  known
}

fn label_of(film: OwnFilm) -> Label { Label { name: film.puzzle.name, saved_at: film.saved_at } }

fn labeled_film(id: Str, label: Label) -> OwnFilm? {
  puzzle = try make_puzzle(label.name, try read_design(id))
  if puzzle.id == id { OwnFilm { puzzle, saved_at: label.saved_at } } else { none }
}

fn stored_label(id: Str) -> Label? {
  json.try_decode<Label>(try Storage.get(:local, "{prefix}{id}"))
}

// This draws nothing. A slot gives the notice only the first time that it finds storage full, so a
// film gets a new one each time that it's added.
pub view FilmSlots() {
  for film in @library.own key film.puzzle.id {
    if @unsaved.get(film.puzzle.id) is some(times) { <FilmSlot key={times} film={film}/> }
  }
}

view FilmSlot(film: OwnFilm) {
  live slot = storage.slot<Label?>("{prefix}{film.puzzle.id}", none)

  // If another tab has saved this film first, its name stays.
  task save {
    restart on keeper.chances

    id = film.puzzle.id
    if stored_label(id) is none { @slot.set(label_of(film)) }
    if stored_label(id) is not none { _ = @unsaved.swap_remove(id) }
  }
}

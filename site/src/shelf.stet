// Keeps the list of the player's own films, and holds each new one until it's saved.
import json { Json }
import ./design { read_design }
import ./library { Library, OwnFilm }
import ./news
import ./puzzle { Name, Puzzle, make_puzzle }
import ./storage_keys { film_key, film_prefix }

// What's under a film's key. The key has its id, which spells out its design, and its par is never
// stored.
pub data Label { name: Name, saved_at: Moment }
Label is Json

pub var library = with_stored_films(Library())

// How often this tab has saved or received each film, by its id.
pub var times_added = Map<Text, Int>()
var unsaved_ids = Set<Text>()

pub live unsaved_films = @library.own.filter(film => @unsaved_ids.has(film.puzzle.id))

// Returns false if the film was already here.
pub fn add(puzzle: Puzzle) -> Bool {
  is_new = @library.add(OwnFilm { puzzle, saved_at: @library.time_for_new_film(Clock.now()) })

  // One that was here may have been damaged in storage since this tab read it.
  if @library.own.any(film => film.puzzle.id == puzzle.id) {
    _ = @unsaved_ids.add(puzzle.id)
    @times_added.get_or_insert(puzzle.id, 0) += 1
  }

  is_new
}

// Has `write` save a film's label, unless another tab has saved that film first, whose name stays.
pub fn save(film: OwnFilm, write: fn(Label)) {
  id = film.puzzle.id
  if stored_label(id) is none { write(label_of(film)) }
  if stored_label(id) is not none { _ = @unsaved_ids.swap_remove(id) }
}

// Removes a film for every tab. Its stars and its try are kept, in case it comes back.
pub fn remove(id: Str) {
  // Deleting a key needs no room.
  _ = Storage.set(:local, film_key(id), none)
  news.tell_of_removal(id)
  forget(id)
}

// Takes a film off this tab's list alone.
pub fn forget(id: Str) {
  @library.remove(id)
  _ = cancel_save(id)
}

// Returns false if the film wasn't waiting to be saved.
pub fn cancel_save(id: Str) -> Bool { @unsaved_ids.swap_remove(id) }

// Lists the films that other tabs have saved. Those that they've removed stay until `forget`.
pub fn reread() {
  @unsaved_ids.retain(id => stored_label(id) is none)
  @library = with_stored_films(@library)
}

// A damaged film still has its key, and one that had no room never had one.
pub fn removed_elsewhere() -> List<Text> {
  ids = @library.own.map(film => film.puzzle.id)
  ids.filter(id => Storage.get(:local, film_key(id)) is none and not @unsaved_ids.has(id))
}

fn with_stored_films(take known: Library) -> Library {
  for key in Storage.keys(:local) {
    id = key.strip_prefix(film_prefix) else continue
    label = stored_label(id) else continue
    if known.own.any(film => film.puzzle.id == id and label_of(film) == label) { continue }
    film = labeled_film(id, label) else continue

    // One that's known by another label was removed and saved again, unheard.
    known.remove(id)
    _ = known.add(film)
  }

  known
}

fn label_of(film: OwnFilm) -> Label { Label { name: film.puzzle.name, saved_at: film.saved_at } }

fn labeled_film(id: Str, label: Label) -> OwnFilm? {
  puzzle = try make_puzzle(label.name, try read_design(id))
  if puzzle.id == id { OwnFilm { puzzle, saved_at: label.saved_at } } else { none }
}

fn stored_label(id: Str) -> Label? {
  json.try_decode<Label>(try Storage.get(:local, film_key(id)))
}

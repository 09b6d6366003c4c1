// Keeps the player's own films in the browser. Each has a key of its own, so neither another tab's
// save nor damage to one can cost another.
import browser
import json { Json }
import storage
import ./design { read_design }
import ./keeper
import ./library { Library, OwnFilm }
import ./play
import ./puzzle { Name, Puzzle, make_puzzle }
import ./saved_stars

// A film's key is this and its id, which spells out its design. Its par is never stored.
const prefix = "film/"

data Label { name: Name, saved_at: Moment }
Label is Json

// Only `drop` takes a film out, and it moves on first, so a film that's open is always listed.
pub var library = with_stored_films(Library())

// The ids of the films that `FilmSlots` has yet to save, and how often each has been added.
var unsaved = Map<Text, Int>()

pub live has_unsaved = not @unsaved.is_empty()
live other_tabs = storage.watch(prefix, on.outside_change: take_in())

// Tells other tabs the id of each film that's removed. One that has had no room for that film sees
// no change in storage, and would save it later.
var removals = BroadcastChannel("removed films")

// Returns false if the film was already here.
pub fn add(puzzle: Puzzle) -> Bool {
  take_in()
  is_new = @library.add(OwnFilm { puzzle, saved_at: @library.time_for_new_film(Clock.now()) })

  // One that was here may have been damaged in storage since this tab read it.
  if @library.own.any(film => film.puzzle.id == puzzle.id) {
    @unsaved.get_or_insert(puzzle.id, 0) += 1
  }

  is_new
}

// Its stars and its try are kept, in case it comes back. Returns false if another tab has already
// removed it, even if that has since been saved again by another name.
pub fn remove(puzzle: Puzzle) -> Bool {
  take_in()
  keeper.save_all()
  if @library.find(puzzle.id) != puzzle { return false }

  // Deleting a key needs no room.
  _ = Storage.set(:local, "{prefix}{puzzle.id}", none)
  @removals.post_message(puzzle.id)
  drop(puzzle.id)
  true
}

fn drop(id: Str) {
  if play.puzzle.id == id { play.choose(@library.in_place_of(id)) }
  @library.remove(id)
  _ = @unsaved.swap_remove(id)
}

fn take_in() {
  @unsaved.retain((id, _) => stored_label(id) is none)
  @library = with_stored_films(@library)

  // Moving on from a removed film opens another's try, which should be the latest.
  keeper.reread_all()
  saved_stars.reread()
  for puzzle in @library.own_puzzles() {
    if was_removed(puzzle.id) { drop(puzzle.id) }
  }

  play.take_listed_name()
}

// A damaged film still has its key, and one that had no room never had one.
fn was_removed(id: Str) -> Bool {
  Storage.get(:local, "{prefix}{id}") is none and not @unsaved.has(id)
}

task hear_of_removals {
  @removals.on_message(event => {
    id = event.data?.as_text() else return
    if @unsaved.swap_remove(id) is none { return }

    // Storage decides, since the film may have been saved again before this news came.
    take_in()
  })
}

// A tab that's frozen, or in the back/forward cache, doesn't hear of other tabs' saves.
task catch_up {
  loop {
    await Window.wait_for(["visibilitychange"])
    take_in()
  }
}

fn with_stored_films(take known: Library) -> Library {
  for key in Storage.keys(:local) {
    id = key.strip_prefix(prefix) else continue
    label = stored_label(id) else continue
    if known.own.any(film => film.puzzle.id == id and label_of(film) == label) { continue }
    film = labeled_film(id, label) else continue

    // One that's known by another label was removed and saved again, unheard.
    known.remove(id)
    _ = known.add(film)
  }

  known
}

fn label_of(film: OwnFilm) -> Label { Label { name: film.puzzle.name, saved_at: film.saved_at } }

fn labeled_film(id: Str, label: Label) -> OwnFilm? {
  puzzle = try make_puzzle(label.name, try read_design(id))
  if puzzle.id == id { OwnFilm { puzzle, saved_at: label.saved_at } } else { none }
}

fn stored_label(id: Str) -> Label? {
  json.try_decode<Label>(try Storage.get(:local, "{prefix}{id}"))
}

// This draws nothing. A slot gives the notice only the first time that it finds storage full, so a
// film gets a new one each time that it's added.
pub view FilmSlots() {
  for film in @library.own key film.puzzle.id {
    if @unsaved.get(film.puzzle.id) is some(times) { <FilmSlot key={times} film={film}/> }
  }
}

view FilmSlot(film: OwnFilm) {
  live slot = storage.slot<Label?>("{prefix}{film.puzzle.id}", none)

  // If another tab has saved this film first, its name stays.
  task save {
    restart on keeper.chances

    id = film.puzzle.id
    if stored_label(id) is none { @slot.set(label_of(film)) }
    if stored_label(id) is not none { _ = @unsaved.swap_remove(id) }
  }
}

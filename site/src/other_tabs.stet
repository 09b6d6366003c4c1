// Hears what other tabs have saved, and passes it down to whatever keeps that thing in this tab.
import browser
import storage
import ./item { item_at }
import ./keeper
import ./moves
import ./news
import ./play
import ./saved_stars
import ./shelf
import ./storage_keys { film_prefix, progress_key }

live _films = storage.watch(film_prefix, on.outside_change: catch_up())

task listen {
  window.on_storage(event => see_change(event))
  news.changes.on_message(event => hear_of_change(event.data?.as_text() else return))
  news.removals.on_message(event => hear_of_removal(event.data?.as_text() else return))

  // A tab that's frozen, or in the back/forward cache, doesn't hear of other tabs' saves.
  loop {
    await Window.wait_for(["visibilitychange"])
    catch_up()
  }
}

// Rereads all of storage. The items come first, since moving on from a removed film opens another's
// try, which should be the latest.
pub fn catch_up() {
  keeper.reread_all()
  saved_stars.reread()
  shelf.reread()
  for id in shelf.removed_elsewhere() {
    moves.move_on_from(id)
    shelf.forget(id)
  }

  play.take_listed_name()
}

fn see_change(event: StorageEvent) {
  // There's no key if all of storage has been cleared.
  key = event.key else return catch_up()
  if item_at(key) is some(item) { keeper.see_change(item, event.new_value) }
  if key == progress_key { saved_stars.reread() }
}

fn hear_of_change(message: Str) { keeper.hear(news.read_change(message) else return) }

// Storage decides whether the film goes, since it may have been saved again before this news came.
fn hear_of_removal(id: Str) {
  if shelf.cancel_save(id) { catch_up() }
}

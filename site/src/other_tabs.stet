// Hears what other tabs have saved, and passes it down to whatever keeps that thing in this tab.
import browser
import json
import ./item { item_at }
import ./keeper
import ./news
import ./saved_stars

pub helper follow() {
  task listen {
    window.on_storage(event => see_change(event))
    news.changes.on_message(event => hear_of_change(event.data?.as_text() else return))

    // A tab that's frozen, or in the back/forward cache, doesn't hear of other tabs' saves.
    loop {
      await Window.wait_for(["visibilitychange"])
      reread_items_and_stars()
    }
  }
}

fn see_change(event: StorageEvent) {
  // There's no key if all of storage has been cleared.
  key = event.key else return reread_items_and_stars()
  if item_at(key) is some(item) { keeper.see_change(item, event.new_value) }
  if key == "progress" { saved_stars.reread() }
}

fn hear_of_change(message: Str) {
  change = json.try_decode<news.Change>(message) else return
  keeper.hear(change.item, change.text)
}

fn reread_items_and_stars() {
  keeper.reread_all()
  saved_stars.reread()
}

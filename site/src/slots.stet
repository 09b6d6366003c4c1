// Writes to storage whatever the tab holds unsaved, and gives the notice if there's no room. None
// of these views draws anything. A slot that has failed to save stops hearing other tabs, so
// nothing is read through one, and each lasts just as long as there's something for it to save.
import notices
import storage
import ./item { Item, first_draft }
import ./journal { Step }
import ./keeper
import ./library { OwnFilm }
import ./progress { Progress }
import ./saved
import ./saved_stars
import ./shelf { Label }
import ./storage_keys { draft_key, film_key, muted_key, progress_key, try_key }

const full_notice = "Your changes couldn't be saved on this device."

var retries = 0

// Has every slot that found no room try again, once the current event is over.
pub fn retry() { @retries += 1 }

// If there's only room for some of these, the first get it.
pub view Slots() {
  // A slot gives the notice only the first time that it finds storage full, so a film gets a new
  // one each time that it's added.
  for film in shelf.unsaved_films key film.puzzle.id {
    <FilmSlot key={shelf.times_added[film.puzzle.id]} film={film}/>
  }
  if saved_stars.has_unsaved { <StarSlot/> }
  for item in keeper.unsaved_items key item.key() {
    match item {
      :draft => <DraftSlot/>
      :muted => <MutedSlot/>
      :last_opened => <LastOpenedSlot/>
      :steps(saved_as) => <TrySlot saved_as={saved_as}/>
    }
  }
}

view FilmSlot(film: OwnFilm) {
  live slot = storage.slot<Label?>(film_key(film.puzzle.id), none)

  task save {
    restart on @retries

    shelf.save(film, label => @slot.set(label))
  }
}

view StarSlot() {
  live slot = storage.slot(progress_key, Progress {})

  task save {
    restart on @retries

    saved_stars.save(pooled => @slot.set(pooled))
  }
}

view DraftSlot() {
  live slot = storage.slot(draft_key, first_draft)
  live _saver = saver(:draft, on.write: @slot.set(saved.draft))
}

view MutedSlot() {
  live slot = storage.slot(muted_key, false)
  live _saver = saver(:muted, on.write: @slot.set(saved.is_muted))
}

view LastOpenedSlot() {
  live slot = storage.slot(progress_key, Progress {})
  live _saver = saver(:last_opened, on.write: write_with_stars())

  fn write_with_stars() {
    saved_stars.save(pooled => {
      @slot.set(Progress { ..pooled, last_opened: saved.last_opened })
    })
  }
}

view TrySlot(saved_as: Str) {
  live slot = storage.slot(try_key(saved_as), List<Step>())
  live _saver = saver(:steps(saved_as), on.write: @slot.set(saved.kept_steps(saved_as)))
}

helper saver(item: Item, on.write) {
  task save {
    restart on keeper.times_changed_here(item), @retries

    keeper.save(item, () => on.write())
  }
}

// Stet leaves its notice up if a slot that failed has gone.
task withdraw_notice {
  run while shelf.unsaved_films.is_empty()
    and not saved_stars.has_unsaved
    and keeper.unsaved_items.is_empty()
  restart on notices.all

  for notice in notices.all {
    if notice.text == full_notice { notice.choose(:dismiss) }
  }
}

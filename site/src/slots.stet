// Saves what the tab holds, and gives the notice if there's no room. None of these views draws
// anything. A slot that has failed to save stops hearing other tabs, so nothing is read through
// one, and each lasts just as long as there's something for it to save.
import notices
import storage
import ./design { Design }
import ./draft
import ./journal { Step }
import ./item { Item }
import ./keeper { saver }
import ./progress { Progress }
import ./saved
import ./saved_stars
import ./shelf { FilmSlots }

const full_notice = "Your changes couldn't be saved on this device."

// If there's only room for some of these, the first get it.
pub view Slots() {
  <FilmSlots/>
  if saved_stars.has_unsaved { <StarSlot/> }
  for item in keeper.unsaved_items key item.key() {
    match item {
      :draft => <DraftSlot/>
      :muted => <MutedSlot/>
      :last_opened => <LastOpenedSlot/>
      :steps(saved_as) => <TrySlot saved_as={saved_as}/>
    }
  }
}

view StarSlot() {
  live slot = storage.slot("progress", Progress {})

  task save {
    restart on keeper.chances

    saved_stars.save(pooled => @slot.set(pooled))
  }
}

view DraftSlot() {
  live slot = storage.slot("draft", Design(:square3))
  live _saver = saver(:draft, on.save: @slot.set(draft.design))
}

view MutedSlot() {
  live slot = storage.slot("muted", false)
  live _saver = saver(:muted, on.save: @slot.set(saved.is_muted))
}

view LastOpenedSlot() {
  live slot = storage.slot("progress", Progress {})
  live _saver = saver(:last_opened, on.save: save())

  fn save() {
    saved_stars.save(pooled => {
      @slot.set(Progress { ..pooled, current_level: keeper.text_of(:last_opened) })
    })
  }
}

view TrySlot(saved_as: Str) {
  live slot = storage.slot(Item.steps(saved_as).key(), List<Step>())
  live _saver = saver(:steps(saved_as), on.save: @slot.set(saved.kept_steps(saved_as)))
}

// Stet leaves its notice up if a slot that failed has gone.
task withdraw_notice {
  run while keeper.unsaved_items.is_empty()
    and not saved_stars.has_unsaved
    and not shelf.has_unsaved
  restart on notices.all

  for notice in notices.all {
    if notice.text == full_notice { notice.choose(:dismiss) }
  }
}

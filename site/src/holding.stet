// One tab's copy of something that all the tabs share, such as the draft.
import ./item { Value }

// `stored` is what the tab last saw in storage, and `unsaved` is a change that has come after it.
pub type Holding { pub readonly stored: Value, pub readonly unsaved: Value? }

pub fn Holding.new(take stored: Value) -> Holding {
  claim result.stored == stored and result.unsaved is none

  Holding { stored, unsaved: none }
}

// What the tab shows.
pub fn Holding.shown(self) -> read Value { @unsaved else @stored }

pub fn Holding.change(edit self, value: Value) {
  claim @unsaved == value and @stored == old @stored

  @unsaved = value
}

// Takes in what storage has now. If that's new, it was saved after any change that's held here.
pub fn Holding.see(edit self, stored: Value) {
  claim @stored == stored

  // Nothing is left that could be saved over a later change, and the tab shows that change.
  claim if stored != old @stored { @unsaved is none and @shown() == stored }

  // Otherwise nothing is lost, and a change is held just until it's in storage.
  claim if stored == old @stored { @shown() == old @shown() }
  claim @unsaved != stored

  if stored != @stored or @unsaved == stored { @unsaved = none }
  @stored = stored
}

// No tab empties storage, so that isn't a later change. `blank` stands in for what has gone.
pub fn Holding.see_emptied(edit self, blank: Value) {
  claim @shown() == (old @unsaved else blank)
  claim @stored == blank and @unsaved != blank

  @stored = blank
  @see(blank)
}

// Takes in another tab's later change, which storage doesn't show. It's held in place of this
// tab's own, so that it doesn't matter which of them is the first to find room.
pub fn Holding.hear(edit self, value: Value) {
  claim @stored == old @stored
  claim @unsaved == if old @unsaved is none { none } else { value }

  if @unsaved is not none { @unsaved = value }
}

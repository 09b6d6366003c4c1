// One tab's copy of something that all the tabs share, such as the draft.

// `stored` is what the tab last saw in storage, and `unsaved` is a change that has come after it.
pub type Holding { pub readonly stored: Text, pub readonly unsaved: Text? }

pub fn Holding.new(take stored: Text) -> Holding {
  claim result.stored == stored and result.unsaved is none

  Holding { stored, unsaved: none }
}

// What the tab shows.
pub fn Holding.text(self) -> Text { @unsaved else @stored }

pub fn Holding.change(edit self, text: Str) {
  claim @unsaved == text and @stored == old @stored

  @unsaved = text
}

// Takes in what storage has now. If that's new, it was saved after any change that's held here.
pub fn Holding.see(edit self, stored: Str) {
  claim @stored == stored

  // Nothing is left that could be saved over a later change, and the tab shows that change.
  claim if stored != old @stored { @unsaved is none and @text() == stored }

  // Otherwise nothing is lost, and a change is held just until it's in storage.
  claim if stored == old @stored { @text() == old @text() }
  claim @unsaved != stored

  if stored != @stored or @unsaved == stored { @unsaved = none }
  @stored = stored
}

// No tab empties storage, so that isn't a later change. `blank` stands in for what has gone.
pub fn Holding.see_emptied(edit self, blank: Str) {
  claim @text() == (old @unsaved else blank)
  claim @stored == blank and @unsaved != blank

  @stored = blank
  @see(blank)
}

// Takes in another tab's later change, which storage doesn't show. It's held in place of this
// tab's own, so that it doesn't matter which of them is the first to find room.
pub fn Holding.hear(edit self, text: Str) {
  claim @stored == old @stored
  claim @unsaved == if old @unsaved is none { none } else { text }

  if @unsaved is not none { @unsaved = text }
}

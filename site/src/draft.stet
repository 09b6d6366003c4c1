// The film that's being made. Every tab shares it.
import extra/undo { History }
import storage
import ./design { Design }
import ./frame { Frame }
import ./paint { Paint }
import ./verdict { verdict_on }

live slot = storage.slot("draft", Design(:square3), on.outside_change: forget_history())

var history = History<Design>.new()

pub live design = @slot.value
pub live verdict = verdict_on(@design)
pub live can_undo = @history.can_undo()

pub fn choose_frame(frame: Frame) {
  if frame != @design.frame { change_to(Design(frame)) }
}

pub fn put(paint: Paint, patch: Int) {
  var painted = copy @design
  paint.put_on(edit painted, patch)
  change_to(painted)
}

pub fn change_to(changed: Design) {
  if changed == @design { return }
  @history.record(@design)
  @slot.set(changed)
}

pub fn take_back() {
  var earlier = copy @design
  if @history.undo(edit earlier) { @slot.set(earlier) }
}

// An Undo here would erase what another tab has drawn since.
fn forget_history() { @history.clear() }

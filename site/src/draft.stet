// The film that's being made. Every tab shares it.
import storage
import ./design { Design }
import ./frame { Frame }
import ./paint { Paint }
import ./verdict { verdict_on }

live slot = storage.slot("draft", Design(:square3))

pub live design = @slot.value
pub live verdict = verdict_on(@design)

pub fn choose_frame(frame: Frame) {
  if frame != @design.frame { change_to(Design(frame)) }
}

pub fn put(paint: Paint, patch: Int) {
  var painted = copy @design
  paint.put_on(edit painted, patch)
  change_to(painted)
}

fn change_to(changed: Design) {
  if changed != @design { @slot.set(changed) }
}

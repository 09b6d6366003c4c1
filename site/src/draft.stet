// The film that's being made. Every tab shares it.
import worker
import extra/undo { History }
import ./design { Design }
import ./finder { find_dip }
import ./frame { Frame }
import ./keeper
import ./paint { Paint }
import ./saved
import ./verdict { Par, verdict_on }

// This leaves time to show the result within 5 seconds, however slow the device is.
const longest_search = 4.5s

var history = History<Design>.new()

// How many of other tabs' changes came before `history` began.
var outside_changes_before = 0

// The par that the last search found no dip for, until the draft changes.
pub var missed_par: Par? = none

pub live design = saved.draft
pub live verdict = verdict_on(@design)
pub live can_undo = @history.can_undo()

pub fn choose_frame(frame: Frame) {
  if frame != @design.frame { change_to(Design(frame)) }
}

pub fn put(paint: Paint, patch: Int) {
  var painted = copy @design
  paint.put_on(edit painted, patch)
  change_to(painted)
}

pub fn change_to(changed: Design) {
  if changed == @design { return }
  drop_search()
  @history.record(@design)
  saved.set_draft(changed)
}

pub fn take_back() {
  var earlier = copy @design
  if not @history.undo(edit earlier) { return }
  drop_search()
  saved.set_draft(earlier)
}

task follow_outside_changes {
  restart on keeper.times_changed_outside(:draft)

  end_history_if_changed_outside()
}

// An Undo, or a search's result, would erase what another tab has drawn since.
fn end_history_if_changed_outside() {
  if @outside_changes_before == keeper.times_changed_outside(:draft) { return }
  @outside_changes_before = keeper.times_changed_outside(:draft)
  @history.clear()
  drop_search()
}

pub action search(par: Par) {
  restart if running

  @missed_par = none
  asked = copy @design
  found = await race(() => await find_in_worker(asked, par), () => await give_up())

  // A tab that was frozen meanwhile hasn't heard of other tabs' changes.
  keeper.reread(:draft)
  end_history_if_changed_outside()
  if @design != asked { return }
  if found is some(dipped) { change_to(dipped) } else { @missed_par = par }
}

// The worker may fail to load, as when the device has gone offline.
fn find_in_worker(asked: Design, par: Par) -> Design? {
  await worker.run(() => find_dip(asked, par)) else find_dip(asked, par)
}

fn give_up() -> Design? {
  await sleep(longest_search)
  none
}

// A search's result is for the draft that it began with.
pub fn drop_search() {
  search.stop()
  @missed_par = none
}

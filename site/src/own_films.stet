// Adds and removes the player's own films.
import widgets/toasts
import ./moves
import ./other_tabs
import ./puzzle { Puzzle }
import ./shelf
import ./slots

// Opens a film that has been made or sent. It's added unless it's here already, under any name.
pub fn receive(arrival: Puzzle) {
  prepare_for_change()
  if not shelf.add(arrival) { toasts.show("You already have this film.", duration: 10s) }
  moves.choose(shelf.library.find(arrival.id) else panic("it has been added"))
}

// Returns false if another tab has already removed it, even if that has since been saved again by
// another name.
pub fn remove(puzzle: Puzzle) -> Bool {
  prepare_for_change()
  if shelf.library.find(puzzle.id) != puzzle { return false }
  moves.move_on_from(puzzle.id)
  shelf.remove(puzzle.id)
  true
}

fn prepare_for_change() {
  other_tabs.catch_up()
  slots.retry()
}

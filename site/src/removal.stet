// Asks before one of the player's own films is removed.
import widgets/dialog { ConfirmDialog }
import widgets/toasts
import ./own_films
import ./play
import ./stage { note_press_over_wand }

pub action ask() {
  skip if running

  named = copy play.puzzle

  // As with a Popup, nothing that's done while the question is open should turn the wand.
  play.let_go()
  question = "Remove “{named.name}”?"
  if await dialog.confirm(question, accept: "Remove", decline: "Keep", is_destructive: true) {
    if own_films.remove(named) { toasts.show("Film removed.", kind: :success) }
  }
}

// The question is about the film that was open when it was asked.
task withdraw_question {
  restart on play.puzzle

  ask.stop()
}

pub view Question() {
  <div class="question" on.pointerdown={note_press_over_wand(event)}><ConfirmDialog/></div>
}

// Asks before one of the player's own films is removed.
import widgets/dialog { ConfirmDialog }
import widgets/toasts
import ./own_films
import ./play
import ./wand_guard { wand_guard }

pub action ask() {
  skip if running

  named = copy play.puzzle
  question = "Remove “{named.name}”?"
  if await dialog.confirm(question, accept: "Remove", decline: "Keep", is_destructive: true) {
    if own_films.remove(named) { toasts.show("Film removed.", kind: :success) }
  }
}

// The question is about the film that was open when it was asked.
task withdraw_question {
  restart on play.puzzle

  ask.stop()
}

pub view Question() {
  live guard = wand_guard(ask.running)

  <div class="question" on.pointerdown={@guard.note_press(event)}><ConfirmDialog/></div>
}

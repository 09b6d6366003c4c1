// A dialog with a title and a button that closes it.
import icons { Icon }
import widgets/dialog { Dialog }
import ./play
import ./stage { note_press_over_wand }

pub view Popup(title: Str, on.close, children: view()) {
  // A hand that was on the wand would otherwise turn it out of sight, as it let go.
  task put_the_wand_down { play.let_go() }

  <Dialog aria-label={title} on.close={on.close()} on.pointerdown={note_press_over_wand(event)}>
    <header>
      <h2>{title}</h2>
      <button class="ghost icon" aria-label="Close" on.click={on.close()}>
        <Icon name={icons.x}/>
      </button>
    </header>
    children()
  </Dialog>
}

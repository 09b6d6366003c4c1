// A dialog with a title and a button that closes it.
import icons { Icon }
import widgets/dialog { Dialog }
import ./wand_guard { wand_guard }

pub view Popup(title: Str, on.close, children: view()) {
  live guard = wand_guard(true)

  <Dialog aria-label={title} on.close={on.close()} on.pointerdown={@guard.note_press(event)}>
    <header>
      <h2>{title}</h2>
      <button class="ghost icon" aria-label="Close" on.click={on.close()}>
        <Icon name={icons.x}/>
      </button>
    </header>
    children()
  </Dialog>
}

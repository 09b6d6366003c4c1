// A dialog with a title and a button that closes it.
import icons { Icon }
import widgets/dialog { Dialog }
import ./stage { note_press_over_wand }

pub view Popup(title: Str, on.close, children: view()) {
  <Dialog aria-label={title} on.close={on.close()} on.pointerdown={note_press_over_wand(event)}>
    <header>
      <h2>{title}</h2>
      <button class="ghost icon" aria-label="Close" on.click={on.close()}>
        <Icon name={icons.x}/>
      </button>
    </header>
    children()
  </Dialog>
}

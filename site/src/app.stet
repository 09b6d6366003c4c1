// Colors Before the Pop: turn a soap film until its colors match a picture.
import icons { Icon }
import router
import widgets/dialog
import widgets/shortcuts
import widgets/toasts { ToastList }
import ./controls { Controls, Tools }
import ./draft
import ./gallery { Gallery }
import ./help { Help }
import ./keys { commands_for }
import ./moves
import ./panel { Advice, ColorKey, Counts, FilmHeading }
import ./play
import ./removal { Question }
import ./saved
import ./sharing { BrowserCopier, Copier, LinkToCopy, link_to_open_film, open_linked_film }
import ./shelf
import ./slots { Slots }
import ./stage { Stage }
import ./target { Target }
import ./workshop { Workshop }

with Copier = BrowserCopier {}

// No film is removed without a yes.
claim before shelf.remove(_) { dialog.confirm returned true }

type OpenPopup = nothing | gallery | help | workshop | link(Text)

var open_popup = OpenPopup.nothing
var listener = shortcuts.Listener()

fn move_on() {
  if play.next_puzzle is some(next) { moves.choose(next) } else { @open_popup = :gallery }
}

fn edit_a_copy() {
  draft.change_to(play.puzzle.design)
  @open_popup = :workshop
}

action copy_link() {
  skip if running

  link = link_to_open_film()
  if await Copier.write(link) is :copied {
    toasts.show("Link copied.", kind: :success)
  } else {
    @open_popup = :link(link)
  }
}

task follow_links {
  restart on router.fragment()

  if open_linked_film() { @open_popup = :nothing }
}

fn press(event: KeyEvent) {
  chosen = @listener.press(event, commands_for(play.shape)) else return

  // A key that's held a little too long would spin the film until it popped.
  if event.repeat { return }
  match chosen {
    :bring_down(side) => moves.turn(side)
    :rotate(notches) => moves.turn(play.shape.side_after(play.game.lowest, notches))
    :undo => moves.take_back()
    :dip_again => moves.dip_again()
    :hint => moves.ask_for_hint()
    :gallery => @open_popup = :gallery
    :help => @open_popup = :help
  }
}

view Page() {
  <div class="page dark" on.keydown={press(event)}>
    <Slots/>
    <TopBar/>
    <main>
      <FilmHeading/>
      <Target/>
      <div class="stage"><Stage/></div>
      <Controls on.next={move_on()}/>
      <Tools/>
      <Advice/>
      <Counts/>
      <ColorKey/>
      <div class="copies">
        <button class="ghost" on.click={edit_a_copy()}>
          <Icon name={icons.pencil}/>"Edit a copy"
        </button>
        <button class="ghost" on.click={copy_link()}><Icon name={icons.link}/>"Copy link"</button>
      </div>
      if not play.is_original {
        <button class="ghost remove" on.click={removal.ask()}>
          <Icon name={icons.trash_2}/>"Remove film"
        </button>
      }
    </main>
    if @open_popup == :gallery { <Gallery on.close={@open_popup = :nothing}/> }
    if @open_popup == :help { <Help on.close={@open_popup = :nothing}/> }
    if @open_popup == :workshop { <Workshop on.close={@open_popup = :nothing}/> }
    if @open_popup is :link(link) {
      <LinkToCopy link={link} on.close={@open_popup = :nothing}/>
    }
    <Question/>
    <ToastList/>
  </div>
}

view TopBar() {
  <header>
    <h1>"Colors " <em>"Before the"</em> " Pop"</h1>
    <button class="ghost" aria-label="Films" on.click={@open_popup = :gallery}>
      <Icon name={icons.layout_grid}/><span class="wide-only">"Films"</span>
    </button>
    <button class="ghost" aria-label="Make a film" on.click={@open_popup = :workshop}>
      <Icon name={icons.paintbrush}/><span class="wide-only">"Make a film"</span>
    </button>
    <button class="ghost" aria-label="How to play" on.click={@open_popup = :help}>
      <Icon name={icons.circle_question_mark}/><span class="wide-only">"How to play"</span>
    </button>
    <button
      class="ghost"
      aria-label={if saved.is_muted { "Unmute" } else { "Mute" }}
      on.click={saved.toggle_sound()}
    >
      <Icon name={if saved.is_muted { icons.volume_x } else { icons.volume_2 }}/>
    </button>
  </header>
}

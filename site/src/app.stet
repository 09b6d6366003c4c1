// Colors Before the Pop: turn a soap film until its colors match a picture.
import icons { Icon }
import ./controls { Controls, Tools }
import ./gallery { Gallery }
import ./panel { Advice, ColorKey, Counts, LevelHeading }
import ./play
import ./stage { Stage }
import ./target { Target }

type OpenPopup = nothing | gallery

var open_popup = OpenPopup.nothing

fn move_on() {
  if play.is_last_level { @open_popup = :gallery } else { play.choose_level(play.level_index + 1) }
}

view Page() {
  <div class="page dark">
    <header>
      <h1>"Colors " <em>"Before the"</em> " Pop"</h1>
      <button class="ghost" aria-label="Films" on.click={@open_popup = :gallery}>
        <Icon name={icons.layout_grid}/><span class="wide-only">"Films"</span>
      </button>
    </header>
    <main>
      <LevelHeading/>
      <Target/>
      <div class="stage"><Stage/></div>
      <Controls on.next={move_on()}/>
      <Tools/>
      <Advice/>
      <Counts/>
      <ColorKey/>
    </main>
    if @open_popup == :gallery { <Gallery on.close={@open_popup = :nothing}/> }
  </div>
}

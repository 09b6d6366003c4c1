// Colors Before the Pop: turn a soap film until its colors match a picture.
import ./panel { ColorKey, Counts, LevelHeading }
import ./stage { Stage }
import ./target { Target }
import ./turn_buttons { TurnButtons }

view Page() {
  <div class="page dark">
    <header><h1>"Colors " <em>"Before the"</em> " Pop"</h1></header>
    <main>
      <LevelHeading/>
      <Target/>
      <div class="stage"><Stage/></div>
      <TurnButtons/>
      <Counts/>
      <ColorKey/>
    </main>
  </div>
}

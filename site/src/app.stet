// Colors Before the Pop: turn a soap film until its colors match a picture.
import ./controls { Controls, Tools }
import ./panel { ColorKey, Counts, LevelHeading }
import ./stage { Stage }
import ./target { Target }

view Page() {
  <div class="page dark">
    <header><h1>"Colors " <em>"Before the"</em> " Pop"</h1></header>
    <main>
      <LevelHeading/>
      <Target/>
      <div class="stage"><Stage/></div>
      <Controls/>
      <Tools/>
      <Counts/>
      <ColorKey/>
    </main>
  </div>
}

// Colors Before the Pop: turn a soap film until its colors match a picture.
import ./stage { Stage }
import ./turn_buttons { TurnButtons }

view Page() {
  <div class="page dark">
    <header><h1>"Colors " <em>"Before the"</em> " Pop"</h1></header>
    <main>
      <div class="stage"><Stage/></div>
      <TurnButtons/>
    </main>
  </div>
}

// The dialog that explains the game.
import widgets/shortcuts
import ./keys { common_commands }
import ./panel { ColorKey }
import ./popup { Popup }

pub view Help(on.close) {
  <Popup title="How to play" on.close={on.close()}>
    <p>
      "A soap film's color shows its thickness. Make every patch match the picture. One that doesn't match yet wears a small chip of the color that it needs."
    </p>
    <div><ColorKey/></div>
    <div class="topics">
      <div>
        <h3>"Turning"</h3>
        <p>
          "Drag the wand around, tap a side's letter, or use the buttons. To see a turn before you take it, hold the drag or point at the button."
        </p>
        <h3>"Draining"</h3>
        <p>
          "After each turn, all the patches pass liquid straight down at once: 1 unit, or 2 from a patch of 4 or more. None passes a thread or the wire."
        </p>
        <h3>"Popping"</h3>
        <p>
          "A black patch has 1 unit left. If that drains away and nothing drains in, the film pops."
        </p>
        <h3>"Stars"</h3>
        <p>
          "Par is the fewest turns that can match the picture. You get a star for the match, one for using no hint, and one for making par. “Turns” counts every turn of a try, even those that you take back."
        </p>
        <h3>"Tries"</h3>
        <p>
          "Each film keeps your try, even if it pops, you reload or you open another film. The gallery marks those in progress. Only a match ends a try: dip again after one to start afresh."
        </p>
        <h3>"The workshop"</h3>
        <p>
          "“Make a film” opens your draft, and “Edit a copy” starts from the open film. Choose a wand, and paint its pools, its picture and the dip that it starts from. A thread runs wherever two pools meet."
        </p>
        <p>
          "Few dips can reach a picture, so pick a par and press “Find a dip”. It may miss one that exists. Once your draft has a par, name it and save it. It joins “Your films” in the gallery, and never changes."
        </p>
      </div>
      <div>
        <h3>"Keys"</h3>
        <p>"Press a side's letter to bring it down."</p>
        <shortcuts.Sheet commands={common_commands}/>
        <h3>"Hints"</h3>
        <p>
          "A hint names your next turn. At a dead end, it says how many steps to undo, or to dip again. Either kind costs the star."
        </p>
        <h3>"Sharing"</h3>
        <p>
          "“Copy link” gives a link that holds the open film and its name, but not your try or your stars. A friend who opens it gets that film."
        </p>
        <h3>"Removing"</h3>
        <p>
          "Open one of your films and press “Remove film” to take it out of the gallery. Links to it still work. If you save it again or open its link, it comes back with its try and its stars."
        </p>
      </div>
    </div>
  </Popup>
}

// The dialog in which to choose a film. None is locked.
import ./layout { Layout }
import ./moves
import ./play
import ./popup { Popup }
import ./progress { most_stars }
import ./puzzle { Puzzle, originals }
import ./saved
import ./saved_stars
import ./shelf
import ./spectrum { band_of }
import ./stars { Stars }

pub view Gallery(on.close) {
  live own = shelf.library.own_puzzles()

  <Popup title="Choose a film" on.close={on.close()}>
    <p>"You have {star_total(originals)} stars."</p>
    <Films puzzles={originals} on.chosen={on.close()}/>
    <section id="own" aria-label="Your films">
      <h3>"Your films"</h3>
      if @own.is_empty() {
        <p>"There are none yet. Make a film, or open a friend's link."</p>
      } else {
        <p>"Your films have {star_total(@own)} stars."</p>
        <Films puzzles={@own} on.chosen={on.close()}/>
      }
    </section>
  </Popup>
}

fn star_total(puzzles: [Puzzle]) -> Text {
  "{puzzles.sum(puzzle => saved_stars.best(puzzle))} of {puzzles.size * most_stars}"
}

view Films(puzzles: [Puzzle], on.chosen) {
  <div class="films">
    for index, puzzle in puzzles key puzzle.id {
      stars = saved_stars.best(puzzle)
      is_begun = saved.kept_try(puzzle).attempt.effort.is_spent()
      mark = if is_begun { ", in progress" } else { "" }
      <button
        aria-label="{puzzle.name}, {stars.with_noun("star", "stars")}{mark}"
        aria-current={puzzle.id == play.puzzle.id}
        on.click={
          moves.choose(puzzle)
          on.chosen()
        }
      >
        <Thumbnail puzzle={puzzle}/>
        <span class="name">"{index + 1}. {puzzle.name}"</span>
        <Stars count={stars}/>
        if is_begun { <span class="badge warning">"In progress"</span> }
      </button>
    }
  </div>
}

// A picture is drawn in pixels, and this many across. That gives the smallest patches 12 px type.
const picture_size = 96.0

view Thumbnail(puzzle: Puzzle) {
  live game = puzzle.dip()
  live layout = Layout.without_borders(@game.film)

  unit = picture_size / 2.0

  <svg
    width={picture_size}
    height={picture_size}
    viewBox="{-unit} {-unit} {picture_size} {picture_size}"
    font-size={@layout.pitch * unit * 0.7}
    aria-hidden="true"
  >
    for patch, center in @layout.centers key patch {
      (place, band) = (center.times(unit), band_of(@game.target[patch]))
      <circle cx={place.x} cy={place.y} r={@layout.pitch * unit * 0.47} fill={band.fill}/>
      <text x={place.x} y={place.y} fill={band.ink}>{@game.target[patch]}</text>
    }
  </svg>
}

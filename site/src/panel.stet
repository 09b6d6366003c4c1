// What's written beside the wand.
import ./advice { reminder_for }
import ./moves
import ./play
import ./spectrum { Band }

pub view FilmHeading() {
  <div class="heading">
    <p class="film-number">
      "{if play.is_original { "Film" } else { "Your film" }} {play.position + 1} of {play.list.size}"
    </p>
    <h2 class="name">{play.puzzle.name}</h2>
    <p class="tip">{play.puzzle.tip}</p>
  </div>
}

pub view Counts() {
  <div class="counts">
    <dl>
      <div><dt>"Matching"</dt><dd>"{play.game.matched_count()}/{play.game.target.size}"</dd></div>
      <div><dt>"Turns"</dt><dd>{play.effort.turns}</dd></div>
      <div><dt>"Par"</dt><dd>{play.puzzle.par}</dd></div>
    </dl>
    if play.effort.had_hint { <p class="badge warning">"Hint used"</p> }
  </div>
}

pub view ColorKey() {
  <ul class="color-key" aria-label="Colors, by units of thickness">
    for band in Band.all {
      <li>
        <b style.background-color={band.fill} style.color={band.ink}>{band.units}</b>
        " {band.name}"
      </li>
    }
  </ul>
}

pub view Advice() {
  <p class="advice" class.hint={moves.hint is not none} role="status">
    {moves.hint else reminder_for(play.game, play.puzzle.par)}
  </p>
}

// The dialog in which to choose a film. None is locked.
import ./layout { Layout }
import ./levels { Level, levels }
import ./play
import ./popup { Popup }
import ./progress { most_stars }
import ./saved
import ./spectrum { band_of }
import ./stars { Stars }

pub view Gallery(on.close) {
  <Popup title="Choose a film" on.close={on.close()}>
    <p>"You have {levels.sum(level => saved.stars(level))} of {levels.size * most_stars} stars."</p>
    <div class="films">
      for index, level in levels key index {
        stars = saved.stars(level)
        is_begun = saved.kept_try(level).attempt.effort.is_spent()
        mark = if is_begun { ", in progress" } else { "" }
        <button
          aria-label="{level.name}, {stars.with_noun("star", "stars")}{mark}"
          aria-current={index == play.level_index}
          on.click={
            play.choose_level(index)
            on.close()
          }
        >
          <Thumbnail level={level}/>
          "{index + 1}. {level.name}"
          <Stars count={stars}/>
          if is_begun { <span class="badge primary">"In progress"</span> }
        </button>
      }
    </div>
  </Popup>
}

view Thumbnail(level: Level) {
  live game = level.dip()
  live layout = Layout(@game.film)

  <svg viewBox="-1 -1 2 2" aria-hidden="true">
    for patch, center in @layout.centers key patch {
      <circle
        cx={center.x}
        cy={center.y}
        r={@layout.pitch * 0.47}
        fill={band_of(@game.target[patch]).fill}
      />
    }
  </svg>
}

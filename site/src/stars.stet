// A result, as filled and empty stars.
import ./progress { StarCount, most_stars }

pub view Stars(count: StarCount) {
  <span class="stars" role="img" aria-label={count.with_noun("star", "stars")}>
    {"★".repeat(count) + "☆".repeat(most_stars - count)}
  </span>
}

import ./helpers { thickness_seen }
import ./levels { levels }
import ./sketch { read_film }

fn seen_at(bytes: [u8], point: Point) -> Int? {
  column = ((point.x + 1.0) / 2.0 * F64(resolution)).to_int_clamped()
  row = ((point.y + 1.0) / 2.0 * F64(resolution)).to_int_clamped()
  at = (row * resolution + column) * 4
  thickness_seen(bytes[at], bytes[at + 1], bytes[at + 2])
}

test "the middle of every patch has its thickness's color, as the film swirls" {
  set_time_limit(120s)
  film = levels[each(0..levels.size)].dip().film
  layout = Layout(film)
  shimmer = Shimmer(film, layout)
  for seconds in [0.0, 1.5, 3.0, 4.5, 6.0, 7.5, 9.0, 86_400.0] {
    bytes = shimmer.pixels(film.patches.map(patch => F64(patch.thickness)), seconds)
    for index, patch in film.patches {
      expect seen_at(bytes, layout.centers[index]) == patch.thickness
      for quarter in 0..4 {
        offset = Point { x: 0.2 * layout.pitch }.turned(F64(quarter) * tau / 4.0)
        expect seen_at(bytes, layout.centers[index].plus(offset)) == patch.thickness
      }
    }
  }
}

test "no color leaks across a thread" {
  film = read_film(:square, "aa bb", "11 66")
  bytes = Shimmer(film, Layout(film)).pixels([1.0, 1.0, 6.0, 6.0], each(0.0, 3.0))
  for step in -9..=9 {
    expect seen_at(bytes, Point { x: F64(step) / 10.0, y: -0.004 }) == 1
    expect seen_at(bytes, Point { x: F64(step) / 10.0, y: 0.004 }) == 6
  }
}

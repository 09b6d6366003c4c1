import ./levels { levels }
import ./sketch { read_film }

fn is_near(a: Point, b: Point) -> Bool { a.distance_to(b) < 0.001 }

fn is_on(segment: Segment, point: Point) -> Bool {
  detour = segment.from.distance_to(point) + point.distance_to(segment.to)
  detour - segment.from.distance_to(segment.to) < 0.001
}

test "liquid falls straight down the screen, and stops just where a thread is drawn" {
  film = levels[each(0..levels.size)].dip().film
  layout = Layout(film)
  for side in film.shape.sides() {
    on_screen = layout.centers.map(center => center.turned(angle_for(film.shape, side)))
    for from, center in on_screen {
      under = on_screen.find_where(other => is_near(other, center.plus(Point { y: layout.pitch })))
      is_held = under is some(to) and layout.threads.any(thread => {
        is_on(thread, layout.centers[from].halfway_to(layout.centers[to]))
      })

      expect film.below(from, side) == (if is_held { none } else { under })
    }
  }
}

test "the lowest side's bead is at the bottom, however often the wand has gone around" {
  shape = each(Shape.square, Shape.round)
  for side in shape.sides() {
    angle = angle_for(shape, side)
    expect is_near(bead_of(shape, side).turned(angle), bead_of(shape, :a))
    expect lowest_at(shape, angle + 0.5) == side
      and lowest_at(shape, angle - 0.5 - 2.0 * tau) == side
  }
}

test "a thread is strung from wire to wire" {
  threads = Layout(read_film(:square, "aa bb", "33 33")).threads
  expect threads.size == 2
  expect is_near(threads[0].from, Point { x: -0.92 }) and is_near(threads[1].to, Point { x: 0.92 })
}

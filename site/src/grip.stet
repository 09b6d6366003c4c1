// A hand on the wand, from a press until its release. Points are in the layout's units.
import ./layout { bead_of, lowest_at }
import ./point { Point }
import ./shape { Shape, Side }

// A press that strays less than this is a tap.
const tap_slack = 0.07

// A tap needn't be right on its bead, since fingers are wider than beads.
const bead_reach = 0.2

// Near the middle, a tiny move would spin the wand wildly, so there it doesn't follow.
const hub_radius = 0.2

pub type Grip {
  pub readonly pointer: Int,
  pub readonly angle: F64,
  pub readonly is_dragging: Bool = false,
  last_point: Point,
}

pub fn Grip.new(pointer: Int, point: Point, angle: F64) -> Grip {
  Grip { pointer, angle, last_point: point }
}

pub fn Grip.move_to(edit self, point: Point) {
  if point.distance_to(@last_point) > tap_slack { @is_dragging = true }
  if not @is_dragging { return }
  if min(point.length(), @last_point.length()) > hub_radius {
    @angle += point.angle() - @last_point.angle()
  }

  @last_point = point
}

// The side that letting go would bring down.
pub fn Grip.chosen_side(self, shape: Shape) -> Side? {
  if @is_dragging { return lowest_at(shape, @angle) }
  on_wand = @last_point.turned(-@angle)
  shape.sides().first_where(side => bead_of(shape, side).distance_to(on_wand) < bead_reach)
}

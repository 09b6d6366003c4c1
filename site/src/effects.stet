// Paints the two endings: a hole and a spray for a pop, and a stream of bubbles for a match. Each
// depends only on how long ago the game ended.
import browser
import math { tau }
import random
import ./brush { disc, stroke, trace_circle }
import ./point { Point }
import ./spectrum { Band }

// How fast a hole's edge races across the film, in units a second.
const tear_speed = 5.0
const droplet_seconds = 0.9
const bubble_seconds = 5.0

// Keeps whatever is painted next out of the hole.
pub fn clip_hole(pen: CanvasRenderingContext2D, center: Point, seconds: F64) {
  trace_circle(pen, center, min(seconds * tear_speed, 4.0))
  pen.rect(-6, -6, 12, 12)
  pen.clip(:evenodd)
}

// Each patch breaks into droplets of its own color as the hole reaches it.
pub fn paint_spray(
  pen: CanvasRenderingContext2D,
  hole: Point,
  patches: [(Point, Band)],
  seconds: F64,
) {
  var dice = random.new(1)
  for (center, band) in patches {
    for _ in 0..300 / patches.size {
      start = center.plus(Point { x: 0.3 * dice.float() }.turned(tau * dice.float()))
      velocity = start.minus(hole).times(0.4 + 1.6 * dice.float())
      radius = 0.006 + 0.02 * dice.float()
      age = seconds - start.distance_to(hole) / tear_speed
      if 0.0 < age < droplet_seconds {
        place = start.plus(velocity.times(age)).plus(Point { y: 1.6 * age * age })
        disc(pen, place, radius * (1.0 - age / droplet_seconds), band.fill)
      }
    }
  }
}

pub fn paint_bubbles(pen: CanvasRenderingContext2D, seconds: F64) {
  var dice = random.new(2)
  for bubble in 0..28 {
    drift = Point { x: 1.1 + 0.9 * dice.float() }.turned(tau * dice.float())
    radius = 0.05 + 0.16 * dice.float()
    age = seconds - F64(bubble) * 0.04
    if 0.0 < age < bubble_seconds {
      rise = Point { x: 0.04 * (2.0 * age + F64(bubble)).sin(), y: -0.06 * age * age }
      pen.global_alpha = min(bubble_seconds - age, 1.0)
      paint_bubble(
        pen,
        drift.times(1.0 - (-1.2 * age).exp()).plus(rise),
        radius * min(age * 3.0, 1.0),
      )
    }
  }

  pen.global_alpha = 1
}

fn paint_bubble(pen: CanvasRenderingContext2D, center: Point, radius: F64) {
  skin = pen.create_radial_gradient(
    center.x - radius * 0.2,
    center.y - radius * 0.3,
    0,
    center.x,
    center.y,
    radius,
  )
  skin.add_color_stop(0.5, "#ffffff0c")
  skin.add_color_stop(0.78, "{Band.green.fill}40")
  skin.add_color_stop(0.9, "{Band.magenta.fill}80")
  skin.add_color_stop(1, "{Band.gold.fill}c0")
  trace_circle(pen, center, radius)
  pen.fill_style = skin
  pen.fill()
  stroke(pen, "#ffffff90", 0.004)

  pen.begin_path()
  pen.arc(center.x, center.y, radius * 0.7, 0.55 * tau, 0.68 * tau)
  stroke(pen, "#ffffffd0", radius * 0.1)
}

// Where the parts of a wand are. The origin is the middle of the film, a round wand's radius is 1,
// and side A is at the bottom.
import math { tau }
import ./film { Film }
import ./point { Point }
import ./shape { Shape, Side }

pub data Segment { from: Point, to: Point }

pub data Layout {
  shape: Shape,
  // The distance between the centers of neighboring patches.
  pitch: F64,
  centers: List<Point>,
  // Each border between two patches is either a thread or a seam, which liquid can cross.
  threads: List<Segment> = [],
  seams: List<Segment> = [],
}

// How far the middle of each side is from the origin.
pub table reach(shape: Shape) -> F64 {
  :square => 0.92
  :round  => 1.0
}

// The angle between one side and the next.
pub fn notch(shape: Shape) -> F64 { tau / F64(shape.side_count) }

// How far the wand is turned when a side is lowest.
pub fn angle_for(shape: Shape, lowest: Side) -> F64 { F64(Int(lowest)) * notch(shape) }

pub fn lowest_at(shape: Shape, angle: F64) -> Side {
  notches = (angle / notch(shape)).round().to_int() else panic("an angle is finite")
  shape.side_after(:a, notches)
}

pub fn direction_of(shape: Shape, side: Side) -> Point {
  Point { y: 1.0 }.turned(-angle_for(shape, side))
}

// Each side has a lettered bead just outside the wire.
pub fn bead_of(shape: Shape, side: Side) -> Point {
  direction_of(shape, side).times(reach(shape) + 0.125)
}

pub fn Layout.new(film: Film) -> Layout {
  var layout = Layout.without_borders(film)
  layout.add_borders(film)
  layout
}

// Following the borders takes most of a layout's time.
pub fn Layout.without_borders(film: Film) -> Layout {
  last_column = F64(film.patches.map(patch => patch.spot.column).max() else 0)
  last_row = F64(film.patches.map(patch => patch.spot.row).max() else 0)
  pitch = 2.0 * reach(film.shape) / (last_column + 1.0)
  (across, down) = if film.shape == :round { ((0.75).sqrt(), 0.5) } else { (1.0, 1.0) }
  centers = film.patches.map(patch => Point {
    x: (F64(patch.spot.column) - last_column / 2.0) * across * pitch,
    y: (F64(patch.spot.row) - last_row / 2.0) * down * pitch,
  })

  Layout { shape: film.shape, pitch, centers }
}

fn Layout.add_borders(edit self, film: Film) {
  for first, patch in film.patches {
    for second in 0..first {
      if @centers[first].distance_to(@centers[second]) > @pitch * 1.1 { continue }
      border = Segment { from: @border_end(first, second), to: @border_end(second, first) }
      if patch.pool == film.patches[second].pool {
        @seams.push(border)
      } else {
        @threads.push(border)
      }
    }
  }
}

// Follows the border between two neighbors until it meets the wire or a third patch. Swapping the
// two gives its other end.
fn Layout.border_end(self, first: Int, second: Int) -> Point {
  step = @centers[first].minus(@centers[second]).turned(tau / 4.0).times(0.01)
  var end = @centers[first].halfway_to(@centers[second])
  while @patch_at(end.plus(step.times(0.5))) is some(patch)
      and (patch == first or patch == second) {
    end = end.plus(step)
  }

  end
}

fn Layout.patch_at(self, point: Point) -> Int? {
  extent = if @shape == :round { point.length() } else { max(point.x.abs(), point.y.abs()) }
  if extent > reach(@shape) { none } else { @nearest_patch(point) }
}

pub fn Layout.nearest_patch(self, point: Point) -> Int {
  var nearest = 0, least = point.distance_to(@centers[0])
  for index, center in @centers {
    distance = point.distance_to(center)
    if distance < least {
      nearest = index
      least = distance
    }
  }

  nearest
}

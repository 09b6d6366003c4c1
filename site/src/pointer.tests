// Helpers for page tests, which press and drag with a mouse or a finger.
import math { tau }
import test_tabs { BrowserTab, css, role }
import ./screen { place_on }

pub type Hand = mouse | finger

// A place, from the corner of the element that's there. Buttons and beads move on, but it doesn't.
pub data Spot { target: Text, x: F64, y: F64 }

pub fn Hand.put_down(self, tab: BrowserTab, spot: Spot) {
  if self == :finger {
    tab.finger_down(spot.target, spot.x, spot.y)
  } else {
    tab.point_at(spot.target, spot.x, spot.y)
    tab.pointer_down()
  }
}

pub fn Hand.drag_to(self, tab: BrowserTab, spot: Spot) {
  if self == :finger {
    tab.finger_move(spot.target, spot.x, spot.y)
  } else {
    tab.point_at(spot.target, spot.x, spot.y)
  }
}

pub fn Hand.lift(self, tab: BrowserTab) {
  if self == :finger { tab.finger_up() } else { tab.pointer_up() }
}

pub fn Hand.click(self, tab: BrowserTab, spot: Spot) {
  @put_down(tab, spot)
  @lift(tab)
}

// Where a side's bead is while side A is lowest. Sides are numbered from 0, which is A.
pub fn bead_spot(tab: BrowserTab, side: Int, sides: Int = 4) -> Spot {
  (angle, radius) = (tau * F64(side) / F64(sides), if sides == 4 { 1.045 } else { 1.125 })
  (x, y) = place_on(tab, css("#film"), radius * angle.sin(), radius * angle.cos())
  Spot { target: css("#film"), x, y }
}

pub fn middle_of(tab: BrowserTab, target: Str) -> Spot {
  box = tab.bounding_box(target)
  Spot { target, x: box.width / 2.0, y: box.height / 2.0 }
}

pub fn Spot.moved(self, right: F64, down: F64) -> Spot {
  Spot { ..self, x: @x + right, y: @y + down }
}

// The same place in the window, from the corner of another element.
pub fn Spot.within(self, tab: BrowserTab, target: Str) -> Spot {
  (from, to) = (tab.bounding_box(@target), tab.bounding_box(target))
  Spot { target, x: from.x + @x - to.x, y: from.y + @y - to.y }
}

// The same place, on the dialog if one is open, and otherwise on the wand.
pub fn Spot.on_top(self, tab: BrowserTab) -> Spot {
  @within(tab, if tab.is_visible(role(:dialog)) { role(:dialog) } else { css("#film") })
}

// The stamp's measurements, and how the duchess moves inside its frame. Positions are measured from
// the stamp's top left corner, and time is counted in ticks.
import json { Json }
import ./marks { Coordinate }

pub const stamp_width = 460
pub const stamp_height = 560
pub const head_radius = 38
pub const tick_ms = 20

// These are the limits for the middle of her face.
pub const leftmost = 62
pub const rightmost = 398
pub const highest = 92
pub const lowest = 470

// The least ground that she gains in a tick, which is when she's wading diagonally through ink.
pub const slowest_stride = 3

// A place where her head can be.
pub data Spot { x: Int where leftmost <= it <= rightmost, y: Int where highest <= it <= lowest }
pub Spot is Json

pub const sitting = Spot { x: 230, y: 290 }

pub fn Spot.nearest(x: Int, y: Int) -> Spot {
  Spot { x: x.clamp(leftmost, rightmost), y: y.clamp(highest, lowest) }
}

// How far apart two spots are, along the axis on which they differ most.
pub fn gap(from: Spot, to: Spot) -> Int { max((to.x - from.x).abs(), (to.y - from.y).abs()) }

// This is in a straight line, to any point.
pub fn squared_distance(from: Spot, x: Coordinate, y: Coordinate) -> Int {
  (across, down) = (x - from.x, y - from.y)
  across * across + down * down
}

// Ink is sticky. A diagonal stride is shorter on each axis, so that it covers about as much ground.
table stride(is_in_ink: Bool, is_diagonal: Bool) -> Int {
  false | false => 7
  false | true  => 5
  true  | false => 4
  true  | true  => 3
}

// Where she is after sliding toward `destination` for one tick.
pub fn slide(from: Spot, destination: Spot, is_in_ink: Bool) -> Spot {
  claim gap(result, destination) <= max(0, gap(from, destination) - slowest_stride)
  claim gap(from, result) <= 7

  (across, down) = (destination.x - from.x, destination.y - from.y)
  whole = gap(from, destination)
  part = stride(is_in_ink, 2 * min(across.abs(), down.abs()) > whole)
  if whole <= part { return destination }
  Spot { x: from.x + share(across, part, whole), y: from.y + share(down, part, whole) }
}

// One axis's share of a stride.
fn share(length: Int, part: Int, whole: Int) -> Int {
  require 0 < part < whole <= stamp_height and -whole <= length <= whole
  claim result.abs() <= part and (length - result).abs() <= whole - part

  length * part / whole
}

// Whether she can get there in time, even if there's ink all the way.
pub spec fn can_reach(from: Spot, to: Spot, ticks: Int) -> Bool {
  ticks_to_reach(from, to) <= ticks
}

pub fn ticks_to_reach(from: Spot, to: Spot) -> Int { gap(from, to).ceil_div(slowest_stride) }

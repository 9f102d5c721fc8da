// The shapes of the cancellation marks, and what each one touches.
import json { Json }
import ./frame { Spot }

// Every die is a rectangle with rounded corners, which for some of them makes a circle.
pub table Die | half_width: u8 | half_height: u8 | corner: u8 {
  date_circle | 54             | 54              | 54
  wavy_lines  | 92             | 27              | 8
  hand_stamp  | 66             | 26              | 5
  cork        | 33             | 33              | 33
  obliterator | 70             | 48              | 48
}

// No part of any mark is this far from its middle.
pub const longest_reach = 100

pub type Coordinate = Int where -1000 <= it <= 1000

// `tilt` is in degrees, clockwise. A mark may hang over the stamp's edge, onto the envelope.
pub data Mark { die: Die, x: Coordinate, y: Coordinate, tilt: i8 = 0 }
pub Mark is Json

pub const steepest_tilt = 32

// The leeway is tested for just these tilts.
pub spec fn Mark.has_usual_tilt(self) -> Bool { -steepest_tilt <= @tilt <= steepest_tilt }

pub fn Mark.is_centered_on_stamp(self) -> Bool {
  0 <= @x <= frame.stamp_width and 0 <= @y <= frame.stamp_height
}

// Whether it's the same die at the same tilt, somewhere on the stamp.
pub spec fn Mark.is_move_of(self, other: Mark) -> Bool {
  @die == other.die and @tilt == other.tilt and @is_centered_on_stamp()
}

// Whether any of the mark lies within `radius` of a point.
pub fn Mark.comes_within(self, radius: u8, x: Coordinate, y: Coordinate) -> Bool {
  is_near = max((x - @x).abs(), (y - @y).abs()) < longest_reach + Int(radius)
  is_near and @distance_to(x, y) <= F64(radius)
}

pub fn Mark.covers(self, x: Coordinate, y: Coordinate) -> Bool { @comes_within(0, x, y) }

pub fn Mark.touches(self, head: Spot) -> Bool { @comes_within(frame.head_radius, head.x, head.y) }

// Room for her head includes a margin, since nobody can steer to an exact point.
pub const margin = 8

// The keys can stop her this near to a spot on each axis, and the margin has to allow for that.
pub const leeway = 3

pub fn Mark.leaves_room_at(self, spot: Spot) -> Bool {
  claim if result { not @touches(spot) }

  not @comes_within(frame.head_radius + margin, spot.x, spot.y)
}

// How far a point is from the mark's edge. It's zero or less for a point inside.
fn Mark.distance_to(self, x: Coordinate, y: Coordinate) -> F64 {
  (across, down) = (F64(x - @x), F64(y - @y))
  angle = F64(@tilt).to_radians()
  along = (across * angle.cos() + down * angle.sin()).abs()
  aside = (down * angle.cos() - across * angle.sin()).abs()

  corner = F64(@die.corner)
  past_end = max(0.0, along - F64(@die.half_width) + corner)
  past_side = max(0.0, aside - F64(@die.half_height) + corner)
  past_end.hypot(past_side) - corner
}

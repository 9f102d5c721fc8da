// What the collector wants at each office.
import random { Rng }
import ./aim { Volley }
import ./frame { Spot }
import ./marks { Coordinate }

pub type Kind = bulls_eye | pose | obliterator

// This has a commission for each office on the route.
pub type Order = List<Kind> where it.size == 6

pub fn draw_order(edit rng: Rng) -> Order {
  claim result.count(kind => kind == :obliterator) == 1 and result[..3].has(:obliterator)
  claim result.count(kind => kind == :bulls_eye) >= 2 and result.count(kind => kind == :pose) >= 2

  fifth: Kind = if rng.below(2) == 0 { :bulls_eye } else { :pose }
  var kinds: List<Kind> = [:bulls_eye, :bulls_eye, :pose, :pose, fifth]
  rng.shuffle(edit kinds)
  kinds.insert(rng.below(3), :obliterator)
  kinds
}

// How the present office's commission stands. While its gold is showing, this says where.
pub type Standing = open | wreath(Spot) | won | missed | withdrawn

fn squared_distance(from: Spot, x: Coordinate, y: Coordinate) -> Int {
  (across, down) = (x - from.x, y - from.y)
  across * across + down * down
}

const wreath_from_ring = 80
const wreath_tolerance = 15

// `room` is what was clean before this volley's outlines appeared.
pub fn place_wreath(volley: Volley, room: [Spot], edit rng: Rng) -> Standing {
  fair = room.filter(spot => {
    squared_distance(volley.refuge, spot.x, spot.y) >= wreath_from_ring * wreath_from_ring
      and volley.marks.all(mark => mark.leaves_room_at(spot))
  })

  if fair.is_empty() { :withdrawn } else { :wreath(fair[rng.below(fair.size)]) }
}

pub fn is_posed(head: Spot, wreath: Spot) -> Bool {
  squared_distance(wreath, head.x, head.y) <= wreath_tolerance * wreath_tolerance
}

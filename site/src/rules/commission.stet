// What the collector wants at each office.
import random { Rng }
import ./aim { Volley }
import ./envelope { Postmark }
import ./frame { Spot, squared_distance }
import ./marks { Coordinate, Mark, leeway }
import ./sparing { Reserve }

pub type Kind = bulls_eye | pose | obliterator

// This has a commission for each office on the route.
pub type Order = List<Kind> where it.size == 6

pub fn draw_order(edit rng: Rng) -> Order {
  claim result.count(kind => kind == :obliterator) == 1 and result[..3].has(:obliterator)
  claim result.count(kind => kind == :bulls_eye) >= 2 and result.count(kind => kind == :pose) >= 2

  fifth: Kind = if rng.below(2) == 0 { :bulls_eye } else { :pose }
  var kinds: List<Kind> = [:bulls_eye, :bulls_eye, :pose, :pose, fifth]
  rng.shuffle(edit kinds)
  kinds.insert(rng.below(3), :obliterator)
  kinds
}

// How the present office's commission stands. While its gold is showing, this says where.
pub type Standing = open | target(Spot) | wreath(Spot) | won | missed | withdrawn

const target_from_face = 100
const target_tolerance = 20

// This is what decides where the next date circle will fall. Even a circle's tilt counts, since it
// can change how a distance is rounded.
pub data Prospect { room: List<Spot>, reserve: Reserve, tilt: i8 }

// Whether the date circle would be centered on her, wherever the keys might leave her by `target`.
pub fn Prospect.is_centered_near(self, target: Spot) -> Bool {
  claim result == every y in target.y - 3..=target.y + 3 {
    every x in target.x - 3..=target.x + 3 { @is_centered_at(x, y) }
  }

  for y in target.y - leeway..=target.y + leeway {
    for x in target.x - leeway..=target.x + leeway {
      if not @is_centered_at(x, y) { return false }
    }
  }

  true
}

pub fn Prospect.is_centered_at(self, x: Coordinate, y: Coordinate) -> Bool {
  sparing.shortfall(Mark { die: :date_circle, x, y, tilt: @tilt }, @room, @reserve) == 0
}

pub spec fn is_within(distance: Int, spot: Spot, x: Int, y: Int) -> Bool {
  (x - spot.x) * (x - spot.x) + (y - spot.y) * (y - spot.y) <= distance * distance
}

pub spec fn are_apart(distance: Int, a: Spot, b: Spot) -> Bool {
  (b.x - a.x) * (b.x - a.x) + (b.y - a.y) * (b.y - a.y) >= distance * distance
}

pub spec fn Prospect.is_fair_target(self, target: Spot, head: Spot) -> Bool {
  are_apart(100, head, target) and @is_centered_near(target)
}

// The target goes to any of the barest places that are fair.
pub fn place_target(head: Spot, ink: [Postmark], prospect: Prospect, edit rng: Rng) -> Standing {
  claim match result {
    :target(target) => prospect.is_fair_target(target, head)
    :withdrawn => every spot in aim.candidates { not prospect.is_fair_target(spot, head) }
    else => false
  }

  var far = aim.candidates.filter(
    spot => squared_distance(head, spot.x, spot.y) >= target_from_face * target_from_face
  )

  rng.shuffle(edit far)
  ranked = far.map(spot => (inkiness(spot, ink), spot)).sorted_by(it => it.0)
  (_, target) = ranked.first_where(it => prospect.is_centered_near(it.1)) else return :withdrawn
  :target(target)
}

// The paper under a date circle is judged at these distances from its middle.
const probes: List<(i8, i8)> = [
  (0, 0), (20, 0), (0, 20), (-20, 0), (0, -20),
  (42, 0), (30, 30), (0, 42), (-30, 30), (-42, 0), (-30, -30), (0, -42), (30, -30),
]

// All places with up to two inked probes are fairly bare, so that the target has many to go to.
fn inkiness(spot: Spot, ink: [Postmark]) -> Int {
  max(2, probes.count(((x, y)) => ink.any(it => it.mark.covers(spot.x + x, spot.y + y))))
}

pub fn is_bulls_eye(circle: Mark, target: Spot) -> Bool {
  claim result == is_within(20, target, circle.x, circle.y)

  squared_distance(target, circle.x, circle.y) <= target_tolerance * target_tolerance
}

const wreath_from_ring = 80
const wreath_tolerance = 15

pub fn is_fair_wreath(wreath: Spot, volley: Volley, ink: [Postmark]) -> Bool {
  claim result
    == (are_apart(80, volley.ring, wreath)
      and every mark in volley.marks { mark.leaves_room_at(wreath) }
      and every postmark in ink { postmark.mark.leaves_room_at(wreath) })

  squared_distance(volley.ring, wreath.x, wreath.y) >= wreath_from_ring * wreath_from_ring
    and volley.marks.all(mark => mark.leaves_room_at(wreath))
    and envelope.has_room_at(ink, wreath)
}

// The wreath goes to any fair spot of the grid. Late in a journey, the only ones may lie between.
pub fn place_wreath(volley: Volley, ink: [Postmark], edit rng: Rng) -> Standing {
  claim match result {
    :wreath(wreath) => is_fair_wreath(wreath, volley, ink)
    :withdrawn => has_no_wreath_above(frame.lowest + 1, volley, ink)
    else => false
  }

  var fair = aim.candidates.filter(spot => is_fair_wreath(spot, volley, ink))
  if fair.is_empty() { fair = every_fair_wreath(volley, ink) }
  if fair.is_empty() { :withdrawn } else { :wreath(fair[rng.below(fair.size)]) }
}

spec fn has_no_wreath_above(row: Int, volley: Volley, ink: [Postmark]) -> Bool {
  every y in frame.highest..min(row, frame.lowest + 1) {
    every x in frame.leftmost..=frame.rightmost { not is_fair_wreath(Spot { x, y }, volley, ink) }
  }
}

fn every_fair_wreath(volley: Volley, ink: [Postmark]) -> List<Spot> {
  claim every spot in result { is_fair_wreath(spot, volley, ink) }
  claim if result.is_empty() { has_no_wreath_above(frame.lowest + 1, volley, ink) }

  var fair = List<Spot>()
  for y in frame.highest..=frame.lowest {
    invariant if fair.is_empty() { has_no_wreath_above(y, volley, ink) }

    for x in frame.leftmost..=frame.rightmost {
      invariant if fair.is_empty() {
        has_no_wreath_above(y, volley, ink) and every left in frame.leftmost..x {
          not is_fair_wreath(Spot { x: left, y }, volley, ink)
        }
      }

      if is_fair_wreath(Spot { x, y }, volley, ink) { fair.push(Spot { x, y }) }
    }
  }

  fair
}

pub fn is_posed(head: Spot, wreath: Spot) -> Bool {
  claim result == is_within(15, wreath, head.x, head.y)

  squared_distance(wreath, head.x, head.y) <= wreath_tolerance * wreath_tolerance
}

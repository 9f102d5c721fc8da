// How a mark moves to spare her room, which is a list of the spots that are still clean. The marks
// try to leave her a reserve of those, for the rounds to come.
import ./frame { Spot }
import ./marks { Mark }

pub type Reserve = Int where 1 <= it <= 1000

fn spots_spared(mark: Mark, room: [Spot]) -> Int { room.count(spot => mark.leaves_room_at(spot)) }

// How many more spots it would have to spare. If she's below her reserve already, that's all that
// it takes.
pub fn shortfall(mark: Mark, room: [Spot], reserve: Reserve) -> Int {
  min(reserve, room.size) - min(reserve, spots_spared(mark, room))
}

// Whether no place on the stamp lets this die, at this tilt, both touch her and leave her room.
pub spec fn cannot_threaten(mark: Mark, head: Spot, room: [Spot]) -> Bool {
  every y in 0..=frame.stamp_height {
    every x in 0..=frame.stamp_width {
      moved = Mark { ..mark, x, y }
      not moved.touches(head) or every spot in room { not moved.leaves_room_at(spot) }
    }
  }
}

// Taking a spot of her reserve is as bad as printing over this many patches of ink.
const spot_cost = 10

// Moves a mark that's centered on her, so that it spares more of her room but still touches her
// face. It may do best to stay. This is none if it can't both touch her and leave her any room.
pub fn threaten(
  centered: Mark,
  head: Spot,
  others: [Mark],
  room: [Spot],
  reserve: Reserve,
) -> Mark? {
  claim if result is some(mark) {
    mark.is_move_of(centered)
      and spots_spared(mark, room) > 0
      and (mark == centered
        or mark.touches(head) and spots_spared(mark, room) > spots_spared(centered, room))
  }

  claim if result is none { cannot_threaten(centered, head, room) }

  to_beat = spots_spared(centered, room)
  var choices = threats(centered, head, room, to_beat, 10)
  if to_beat > 0 { choices.push(centered) }
  if choices.is_empty() { choices = threats(centered, head, room, to_beat, 1) }

  paper = survey(others)
  choices.min_by(mark => spot_cost * shortfall(mark, room, reserve) + overprint(mark, paper))
}

// The places, `step` apart, where a mark would touch her and spare more than `to_beat` spots.
fn threats(mark: Mark, head: Spot, room: [Spot], to_beat: Int, step: u8) -> List<Mark> {
  require step > 0

  var found = List<Mark>()
  for y in 0..=frame.stamp_height by step {
    for x in 0..=frame.stamp_width by step {
      moved = Mark { ..mark, x, y }
      if moved.touches(head) and spots_spared(moved, room) > to_beat { found.push(moved) }
    }
  }

  found
}

// At this distance along either axis, any mark leaves room.
const clearance = marks.longest_reach + frame.head_radius + marks.margin

// Moves a mark that has to give way. Of the places that spare her reserve, or as much of it as any
// does, it takes the one with the most bare paper, and the nearest if several have as much.
pub fn seek_bare_paper(mark: Mark, others: [Mark], room: [Spot], reserve: Reserve) -> Mark {
  proved require not room.is_empty()
  claim result.is_move_of(mark) and spots_spared(result, room) > 0

  // One end of the stamp or the other is sure to leave her a spot.
  far_end = Mark { ..mark, x: 0, y: if room[0].y < clearance { frame.stamp_height } else { 0 } }
  choices = [far_end] + patches.map(((x, y)) => Mark { ..mark, x, y })
  bare = survey(others).filter(patch => patch.layers == 0)
  best = choices.min_by(
    choice => (
      shortfall(choice, room, reserve),
      -patches_under(choice, bare),
      (choice.x - mark.x).abs() + (choice.y - mark.y).abs(),
    )
  )

  best else panic("there are no choices")
}

// The paper is judged at the middles of squares of this size.
const patch_size = 20

type Point = (marks.Coordinate, marks.Coordinate)

const patches: List<Point> = grid_of_patches()

fn grid_of_patches() -> List<Point> {
  var middles = List<Point>()
  for y in patch_size / 2..frame.stamp_height by patch_size {
    for x in patch_size / 2..frame.stamp_width by patch_size { middles.push((x, y)) }
  }

  middles
}

data Patch { x: marks.Coordinate, y: marks.Coordinate, layers: Size }

fn survey(others: [Mark]) -> List<Patch> {
  patches.map(((x, y)) => Patch { x, y, layers: others.count(other => other.covers(x, y)) })
}

fn patches_under(mark: Mark, paper: [Patch]) -> Int {
  paper.count(patch => mark.covers(patch.x, patch.y))
}

// Bare paper is a gain. A pile costs more the deeper it is, since it buries what's underneath.
table pile_cost(layers: Size) -> i8 {
  0    => -1
  1    => 1
  2    => 4
  3    => 9
  else => 30
}

fn overprint(mark: Mark, paper: [Patch]) -> Int {
  paper.sum(patch => if mark.covers(patch.x, patch.y) { Int(pile_cost(patch.layers)) } else { 0 })
}

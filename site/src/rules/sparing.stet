// How a mark moves to spare her room, which is a list of the spots that are still clean. The marks
// try to leave her a reserve of those, for the rounds to come.
import ./frame { Spot }
import ./marks { Mark }

pub type Reserve = Int where 1 <= it <= 1000

fn spots_spared(mark: Mark, room: [Spot]) -> Int { room.count(spot => mark.leaves_room_at(spot)) }

// How many spots of her reserve a mark takes. Once she's down to the reserve, every spot counts.
pub fn shortfall(mark: Mark, room: [Spot], reserve: Reserve) -> Int {
  min(reserve, room.size) - min(reserve, spots_spared(mark, room))
}

spec fn is_fair_threat(mark: Mark, head: Spot, room: [Spot]) -> Bool {
  mark.touches(head) and any spot in room { mark.leaves_room_at(spot) }
}

// Whether no place on the stamp lets this die, at this tilt, both touch her and leave her room.
pub spec fn cannot_threaten(mark: Mark, head: Spot, room: [Spot]) -> Bool {
  has_no_threat_above(frame.stamp_height + 1, mark, head, room)
}

spec fn has_no_threat_above(row: Int, mark: Mark, head: Spot, room: [Spot]) -> Bool {
  every y in 0..min(row, frame.stamp_height + 1) {
    every x in 0..=frame.stamp_width { not is_fair_threat(Mark { ..mark, x, y }, head, room) }
  }
}

// Taking a spot of her reserve is as bad as printing over this many patches of ink.
const spot_cost = 10

// Moves a mark that's centered on her, so that it spares more of her room but still touches her
// face. It may do best to stay. This is none if it can't both touch her and leave her any room.
pub fn threaten(
  centered: Mark,
  head: Spot,
  others: [Mark],
  room: [Spot],
  reserve: Reserve,
) -> Mark? {
  proved require centered.is_centered_on_stamp()
  claim if result is some(mark) {
    mark.is_move_of(centered)
      and spots_spared(mark, room) > 0
      and (mark == centered
        or mark.touches(head) and spots_spared(mark, room) > spots_spared(centered, room))
  }

  claim if result is none {
    spots_spared(centered, room) == 0 and cannot_threaten(centered, head, room)
  }

  to_beat = spots_spared(centered, room)
  var choices = threats(centered, head, room, to_beat, 10)
  if to_beat > 0 { choices.push(centered) }
  if choices.is_empty() { choices = threats(centered, head, room, to_beat, 1) }

  paper = survey(others)
  choices.min_by(mark => spot_cost * shortfall(mark, room, reserve) + overprint(mark, paper))
}

// The places, `step` apart, where a mark would touch her and spare more than `to_beat` spots.
fn threats(mark: Mark, head: Spot, room: [Spot], to_beat: Int, step: u8) -> List<Mark> {
  proved require step > 0
  claim every moved in result {
    moved.is_move_of(mark) and moved.touches(head) and spots_spared(moved, room) > to_beat
  }

  claim if step == 1 and to_beat == 0 and result.is_empty() { cannot_threaten(mark, head, room) }

  var found = List<Mark>()
  for y in 0..=frame.stamp_height by step {
    invariant if step == 1 and to_beat == 0 and found.is_empty() {
      has_no_threat_above(y, mark, head, room)
    }

    for x in 0..=frame.stamp_width by step {
      invariant if step == 1 and to_beat == 0 and found.is_empty() {
        has_no_threat_above(y, mark, head, room)
          and every left in 0..x { not is_fair_threat(Mark { ..mark, x: left, y }, head, room) }
      }

      moved = Mark { ..mark, x, y }
      if moved.touches(head) and spots_spared(moved, room) > to_beat { found.push(moved) }
    }
  }

  found
}

// At this distance along either axis, any mark leaves room.
const clearance = marks.longest_reach + frame.head_radius + marks.margin

// Moves a mark that has to give way to the middle of some patch of the stamp.
pub fn seek_bare_paper(mark: Mark, others: [Mark], room: [Spot], reserve: Reserve) -> Mark {
  proved require not room.is_empty()
  claim result.is_move_of(mark) and spots_spared(result, room) > 0

  // One end of the stamp or the other is sure to leave her a spot.
  far_end = Mark { ..mark, x: 0, y: if room[0].y < clearance { frame.stamp_height } else { 0 } }
  prove far_end.leaves_room_at(room[0])
  choices = [far_end] + patches.map(it => Mark { ..mark, x: it.x, y: it.y })
  prove choices[0] == far_end
  barest(choices, mark, survey(others).filter(patch => patch.layers == 0), room, reserve)
}

// Of the choices that spare her reserve, or as much of it as any does, this is the one with the
// most bare paper. If several have as much, it's the nearest to where the mark was aimed.
fn barest(choices: [Mark], aimed: Mark, bare: [Patch], room: [Spot], reserve: Reserve) -> Mark {
  proved require not choices.is_empty()
  claim choices.has(result)
  claim every choice in choices {
    (shortfall(result, room, reserve), patches_under(choice, bare))
      <= (shortfall(choice, room, reserve), patches_under(result, bare))
  }

  best = choices.min_by(
    choice => (
      shortfall(choice, room, reserve),
      -patches_under(choice, bare),
      (choice.x - aimed.x).abs() + (choice.y - aimed.y).abs(),
    )
  )

  best else panic("there are no choices")
}

// The paper is judged at the middles of squares of this size.
const patch_size = 20

// `layers` is the number of marks that cover it.
data Patch {
  x: Int where 0 <= it <= frame.stamp_width,
  y: Int where 0 <= it <= frame.stamp_height,
  layers: Size = 0,
}

const patches: List<Patch> = grid_of_patches()

fn grid_of_patches() -> List<Patch> {
  var grid = List<Patch>()
  for y in patch_size / 2..frame.stamp_height by patch_size {
    for x in patch_size / 2..frame.stamp_width by patch_size { grid.push(Patch { x, y }) }
  }

  grid
}

fn survey(others: [Mark]) -> List<Patch> {
  patches.map(it => Patch { ..it, layers: others.count(other => other.covers(it.x, it.y)) })
}

fn patches_under(mark: Mark, paper: [Patch]) -> Int {
  paper.count(patch => mark.covers(patch.x, patch.y))
}

// Bare paper is a gain. A pile costs more the deeper it is, since it buries what's underneath.
table pile_cost(layers: Size) -> i8 {
  0    => -1
  1    => 1
  2    => 4
  3    => 9
  else => 30
}

fn overprint(mark: Mark, paper: [Patch]) -> Int {
  paper.sum(patch => if mark.covers(patch.x, patch.y) { Int(pile_cost(patch.layers)) } else { 0 })
}

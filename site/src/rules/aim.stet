// Where the marks fall. They're aimed at the duchess, but make her room last the journey.
import random { Rng }
import ./envelope { Postmark, has_room_at }
import ./frame { Spot }
import ./marks { Die, Mark }
import ./route
import ./sparing { Reserve }

// She gets this many ticks to notice an outline, on top of the time that her escape takes.
pub const reaction_ticks = 18

// These marks come down together, after their outlines have shown for `warning` ticks. `ring` is
// the middle of the green ring, a spot that they and the old ink leave clean.
pub data Volley { marks: List<Mark>, ring: Spot, warning: Int }

// She may run the wrong way before she notices `goal`. If that leaves her short of time to get
// there, the wait that began when it appeared lasts that much longer.
pub fn wait_for(goal: Spot, head: Spot, edit whole_wait: Int, edit ticks_left: Int) {
  if whole_wait - ticks_left > reaction_ticks { return }
  added = max(0, ticks_to_escape(head, goal) - whole_wait)
  whole_wait += added
  ticks_left += added
}

fn ticks_to_escape(head: Spot, goal: Spot) -> Int {
  reaction_ticks + frame.ticks_to_reach(head, goal)
}

pub spec fn Volley.is_aimed_at(self, aim_point: Spot, ink: [Postmark], reserve: Int) -> Bool {
  first = @marks.first() else return false
  is_fairly_aimed(first, aim_point, clean_spots(ink, @ring), reserve)
}

// The first mark is right on the aim point if that leaves the reserve, or takes no room at all.
// Otherwise it may move to leave more. It still touches a face that's there, unless it can't do
// that and leave her any room.
spec fn is_fairly_aimed(first: Mark, aim_point: Spot, room: [Spot], reserve: Int) -> Bool {
  centered = Mark { ..first, x: aim_point.x, y: aim_point.y }
  left = room.count(spot => centered.leaves_room_at(spot))
  first == centered
    or left < min(reserve, room.size)
      and room.count(spot => first.leaves_room_at(spot)) > left
      and (first.touches(aim_point) or sparing.cannot_threaten(centered, aim_point, room))
}

// What an office or its clerk would like to do, if it didn't have to be fair, and how many clean
// spots it should leave for later.
pub data Intent { dies: List<Die>, aim_point: Spot, warning: u8, reserve: Reserve }

pub fn plan(intent: Intent, head: Spot, ink: [Postmark], last_ring: Spot, edit rng: Rng) -> Volley {
  proved require has_room_at(ink, last_ring)
  claim has_room_at(ink, result.ring)
  claim every mark in result.marks { mark.leaves_room_at(result.ring) }
  claim every mark in result.marks { mark.is_centered_on_stamp() and mark.has_usual_tilt() }
  claim result.warning >= reaction_ticks + frame.ticks_to_reach(head, result.ring)
  claim intent.warning <= result.warning <= max(intent.warning, route.longest_warning)
  claim result.marks.size == intent.dies.size
  claim every i in 0..intent.dies.size { result.marks[i].die == intent.dies[i] }
  claim intent.dies.is_empty() or result.is_aimed_at(intent.aim_point, ink, intent.reserve)
  claim if intent.dies.first() is some(die) {
    centered = Mark { die, x: intent.aim_point.x, y: intent.aim_point.y, tilt: next_tilt(old rng) }
    sparing.shortfall(centered, clean_spots(ink, last_ring), intent.reserve) != 0
      or result.marks[0] == centered
  }

  clean = clean_spots(ink, last_ring)
  (falling, room) = scatter(intent, ink.map(it => it.mark), clean, edit rng)

  // The search starts a little to one side of her, or ties would always go the same way.
  beside_her = Spot.nearest(head.x + rng.between(-20, 20), head.y + rng.between(-20, 20))
  ring = room.min_by(spot => frame.gap(beside_her, spot)) else panic("the marks left no room")

  Volley { marks: falling, ring, warning: max(Int(intent.warning), ticks_to_escape(head, ring)) }
}

pub fn clean_spots(ink: [Postmark], last_ring: Spot) -> List<Spot> {
  claim every spot in candidates {
    if has_room_at(ink, spot) { result.has(spot) }
  }

  clean = candidates.filter(spot => has_room_at(ink, spot))
  if clean.is_empty() { [last_ring] } else { clean }
}

// The first die goes for the aim point, and the others go around it. This returns the marks, and
// the room that they leave.
fn scatter(intent: Intent, ink: [Mark], clean: [Spot], edit rng: Rng) -> (List<Mark>, List<Spot>) {
  proved require not clean.is_empty()
  claim not result.1.is_empty() and every spot in result.1 { clean.has(spot) }
  claim every spot in result.1 {
    every mark in result.0 { mark.leaves_room_at(spot) }
  }

  claim every mark in result.0 { mark.is_centered_on_stamp() and mark.has_usual_tilt() }
  claim result.0.size == intent.dies.size
  claim every i in 0..result.0.size { result.0[i].die == intent.dies[i] }
  claim if result.0.first() is some(first) {
    is_fairly_aimed(first, intent.aim_point, clean, intent.reserve)
      and first.tilt == next_tilt(old rng)
  }

  var falling = List<Mark>(), room: List<Spot> = clean
  for i, die in intent.dies {
    invariant if i == 0 {
      room == clean and identical(rng, old rng)
    } else {
      is_fairly_aimed(falling[0], intent.aim_point, clean, intent.reserve)
        and falling[0].tilt == next_tilt(old rng)
    }

    tilt = draw_tilt(edit rng)
    centered = Mark { die, x: intent.aim_point.x, y: intent.aim_point.y, tilt }
    others = ink + copy falling
    mark = if i == 0 {
      place_first(centered, intent, others, room)
    } else {
      place_flank(move_to_flank(centered, others, clean), intent.reserve, others, room)
    }

    falling.push(mark)
    room.retain(spot => mark.leaves_room_at(spot))
  }

  (falling, room)
}

fn draw_tilt(edit rng: Rng) -> i8 { i8(rng.between(-marks.steepest_tilt, marks.steepest_tilt)) }

// The tilt that the next round's first mark will have.
pub fn next_tilt(rng: Rng) -> i8 {
  var ahead = copy rng
  draw_tilt(edit ahead)
}

fn place_first(centered: Mark, intent: Intent, others: [Mark], room: [Spot]) -> Mark {
  proved require not room.is_empty() and centered.is_centered_on_stamp()
  proved require (centered.x, centered.y) == (intent.aim_point.x, intent.aim_point.y)
  claim result.is_move_of(centered) and any spot in room { result.leaves_room_at(spot) }
  claim is_fairly_aimed(result, intent.aim_point, room, intent.reserve)

  if sparing.shortfall(centered, room, intent.reserve) == 0 { return centered }
  sparing.threaten(centered, intent.aim_point, others, room, intent.reserve)
    else sparing.seek_bare_paper(centered, others, room, intent.reserve)
}

fn place_flank(mark: Mark, reserve: Reserve, others: [Mark], room: [Spot]) -> Mark {
  proved require not room.is_empty() and mark.is_centered_on_stamp()
  claim result.is_move_of(mark) and any spot in room { result.leaves_room_at(spot) }
  claim if room.count(spot => mark.leaves_room_at(spot)) >= min(reserve, room.size) {
    result == mark
  }

  if sparing.shortfall(mark, room, reserve) == 0 { return mark }
  sparing.seek_bare_paper(mark, others, room, reserve)
}

// A flanking mark looks for a gap in the ink that's too small for her anyway. If it fell at random,
// her room would run out before the last office.
fn move_to_flank(mark: Mark, others: [Mark], clean: [Spot]) -> Mark {
  claim result.is_centered_on_stamp() and result.die == mark.die and result.tilt == mark.tilt

  choices = flanks.map(((across, down)) => Mark {
    ..mark,
    x: (mark.x + across).clamp(0, frame.stamp_width),
    y: (mark.y + down).clamp(0, frame.stamp_height),
  })

  choices.min_by(choice => waste(choice, others, clean)) else panic("there are no flanks")
}

// Printing over another mark counts as much as taking this many clean spots.
const overprint_waste = 30

fn waste(mark: Mark, others: [Mark], clean: [Spot]) -> Int {
  overprinted = others.count(other => other.comes_within(mark.die.half_height, mark.x, mark.y))
  clean.count(spot => not mark.leaves_room_at(spot)) + overprint_waste * overprinted
}

const flanks: List<(Int, Int)> = [
  (125, 0), (85, 75), (0, 100), (-85, 75), (-125, 0), (-85, -75), (0, -100), (85, -75),
]

pub const candidates: List<Spot> = grid_of_spots()

fn grid_of_spots() -> List<Spot> {
  var spots = List<Spot>()
  for y in frame.highest..=frame.lowest by 14 {
    for x in frame.leftmost..=frame.rightmost by 14 { spots.push(Spot { x, y }) }
  }

  spots
}

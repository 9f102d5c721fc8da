// Where the marks fall. They're aimed at the duchess, but give way if they'd leave her no room.
import random { Rng }
import ./envelope { Postmark, has_room_at }
import ./frame { Spot }
import ./marks { Die, Mark }
import ./route

// She gets this many ticks to notice an outline, on top of the time that her escape takes.
pub const reaction_ticks = 18

// These marks come down together, after their outlines have shown for `warning` ticks.
pub data Volley { marks: List<Mark>, refuge: Spot, warning: Int }

// She may run the wrong way before she notices the outlines. If that leaves her short of time, the
// marks come that much later.
pub fn Volley.wait_for(edit self, head: Spot, edit ticks_left: Int) {
  if @warning - ticks_left > reaction_ticks { return }
  added = max(0, ticks_to_escape(head, @refuge) - @warning)
  @warning += added
  ticks_left += added
}

fn ticks_to_escape(head: Spot, refuge: Spot) -> Int {
  reaction_ticks + frame.ticks_to_reach(head, refuge)
}

// The first mark is right on the target, unless it would take the refuge there. A mark that falls
// alone gives way only if it would take every clean spot of the grid too.
pub spec fn Volley.is_aimed_at(self, target: Spot, ink: [Postmark]) -> Bool {
  first = @marks.first() else return false
  on_target = Mark { ..first, x: target.x, y: target.y }
  if on_target.leaves_room_at(@refuge) { return first == on_target }
  @marks.size > 1 or every spot in candidates {
    not (has_room_at(ink, spot) and on_target.leaves_room_at(spot))
  }
}

// What an office or its clerk would like to do, if it didn't have to be fair.
pub data Intent { dies: List<Die>, target: Spot, warning: u8 }

pub fn plan(
  intent: Intent,
  head: Spot,
  ink: [Postmark],
  last_refuge: Spot,
  edit rng: Rng,
) -> Volley {
  proved require has_room_at(ink, last_refuge)
  claim has_room_at(ink, result.refuge)
  claim every mark in result.marks { mark.leaves_room_at(result.refuge) }
  claim every mark in result.marks { mark.is_centered_on_stamp() and mark.has_usual_tilt() }
  claim result.warning >= reaction_ticks + frame.ticks_to_reach(head, result.refuge)
  claim intent.warning <= result.warning <= max(intent.warning, route.longest_warning)
  claim result.marks.size == intent.dies.size
  claim every i in 0..intent.dies.size { result.marks[i].die == intent.dies[i] }
  claim intent.dies.is_empty() or result.is_aimed_at(intent.target, ink)

  clean = candidates.filter(spot => has_room_at(ink, spot))
  aimed = scatter(intent, ink, clean, edit rng)

  // The search starts a little to one side of her, or ties would always go the same way.
  beside_her = Spot.nearest(head.x + rng.between(-20, 20), head.y + rng.between(-20, 20))
  (falling, refuge) = leave_room(aimed, beside_her, clean, last_refuge)
  prove if aimed.size > 0 {
    Mark { ..falling[0], x: intent.target.x, y: intent.target.y } == aimed[0]
  }

  prove every spot in candidates {
    if has_room_at(ink, spot) { clean.has(spot) }
  }

  prove if aimed.size == 1 and not aimed[0].leaves_room_at(refuge) {
    every spot in clean { not aimed[0].leaves_room_at(spot) }
  }

  Volley {
    marks: falling,
    refuge,
    warning: max(Int(intent.warning), ticks_to_escape(head, refuge)),
  }
}

// The first die goes on the target, and the others go around it.
fn scatter(intent: Intent, ink: [Postmark], clean: [Spot], edit rng: Rng) -> List<Mark> {
  claim result.size == intent.dies.size
  claim every mark in result { mark.is_centered_on_stamp() and mark.has_usual_tilt() }
  claim every i in 0..result.size { result[i].die == intent.dies[i] }
  claim if result.first() is some(first) {
    (first.x, first.y) == (intent.target.x, intent.target.y)
  }

  var aimed = List<Mark>()
  for i, die in intent.dies {
    tilt = i8(rng.between(-marks.steepest_tilt, marks.steepest_tilt))
    mark = Mark { die, x: intent.target.x, y: intent.target.y, tilt }
    aimed.push(
      if i == 0 {
        mark
      } else {
        move_to_flank(mark, ink.map(it => it.mark) + copy aimed, clean)
      }
    )
  }

  aimed
}

// A flanking mark looks for a gap in the ink that's too small for her anyway. If it fell at random,
// her room would run out before the last office.
fn move_to_flank(mark: Mark, others: [Mark], clean: [Spot]) -> Mark {
  claim result.is_centered_on_stamp() and result.die == mark.die and result.tilt == mark.tilt

  choices = flanks.map(((across, down)) => Mark {
    ..mark,
    x: (mark.x + across).clamp(0, frame.stamp_width),
    y: (mark.y + down).clamp(0, frame.stamp_height),
  })

  choices.min_by(choice => waste(choice, others, clean)) else panic("there are no flanks")
}

// Printing over another mark counts as much as taking this many clean spots.
const overprint_waste = 30

fn waste(mark: Mark, others: [Mark], clean: [Spot]) -> Int {
  overprinted = others.count(other => other.comes_within(mark.die.half_height, mark.x, mark.y))
  clean.count(spot => not mark.leaves_room_at(spot)) + overprint_waste * overprinted
}

const flanks: List<(Int, Int)> = [
  (125, 0), (85, 75), (0, 100), (-85, 75), (-125, 0), (-85, -75), (0, -100), (85, -75),
]

// Chooses her refuge, and returns it with the marks as they'll fall.
fn leave_room(aimed: [Mark], from: Spot, clean: [Spot], last_refuge: Spot) -> (List<Mark>, Spot) {
  // No mark gives way while there's a clean spot that they'd all miss.
  claim if any spot in clean {
    every mark in aimed { mark.leaves_room_at(spot) }
  } {
    result.0 == aimed
  }

  // When there's none, only those that would take the refuge do.
  claim result.0.size == aimed.size
  claim every i in 0..aimed.size {
    (result.0[i] == aimed[i]) == aimed[i].leaves_room_at(result.1)
  }

  refuge = choose_refuge(aimed, from, clean) else last_refuge
  (aimed.map(mark => nudge(mark, refuge)), refuge)
}

// Picks the nearest clean spot that the marks would miss. If they would take all the room that's
// left, it picks the farthest, so that they have to give way as little as they can.
fn choose_refuge(aimed: [Mark], from: Spot, clean: [Spot]) -> Spot? {
  claim if result is some(spot) { clean.has(spot) }

  missed = clean.filter(spot => aimed.all(mark => mark.leaves_room_at(spot)))
  if missed.is_empty() { return clean.max_by(spot => frame.gap(from, spot)) }
  missed.min_by(spot => frame.gap(from, spot))
}

const candidates: List<Spot> = grid_of_spots()

fn grid_of_spots() -> List<Spot> {
  var spots = List<Spot>()
  for y in frame.highest..=frame.lowest by 14 {
    for x in frame.leftmost..=frame.rightmost by 14 { spots.push(Spot { x, y }) }
  }

  spots
}

// At this distance along either axis, any mark leaves room.
const clearance = marks.longest_reach + frame.head_radius + marks.margin

// Moves a mark straight away from the refuge, until it leaves room there.
fn nudge(mark: Mark, refuge: Spot) -> Mark {
  claim result.leaves_room_at(refuge) and result.die == mark.die and result.tilt == mark.tilt
  claim if mark.leaves_room_at(refuge) { result == mark }
  claim if mark.is_centered_on_stamp() { result.is_centered_on_stamp() }

  if mark.leaves_room_at(refuge) { return mark }
  (across, down) = (mark.x - refuge.x, mark.y - refuge.y)
  apart = max(1, max(across.abs(), down.abs()))
  for distance in apart..=clearance {
    moved = Mark {
      ..mark,
      x: refuge.x + across * distance / apart,
      y: refuge.y + down * distance / apart,
    }

    if moved.leaves_room_at(refuge) and moved.is_centered_on_stamp() { return moved }
  }

  // It was exactly on the refuge or would have left the stamp, so it goes toward the middle.
  Mark { ..mark, y: refuge.y + (if refuge.y < frame.sitting.y { clearance } else { -clearance }) }
}

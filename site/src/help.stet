// The keys' help. If they were taking her to the ring, and have left her beside it where she'd be
// inked, she eases toward it until she's clear. If they were taking her to the gold, and have left
// her beside it, she eases onto it.
import ./rules/commission
import ./rules/envelope
import ./rules/frame { Spot, can_reach, squared_distance }
import ./rules/game { Game }

type Goal = ring | gold

// The keys have steered her toward the ring or the gold that's showing, since the last of them went
// down.
pub data Help { has_made_for_ring: Bool = false, has_made_for_gold: Bool = false }

// A key that's let go 100 ms late leaves her this near her goal, with a tick to spare.
pub const longest_overshoot = 45

// `step` is where the keys take her in this tick, which is where she is if they're all up.
pub fn Help.earn(edit self, now: Game, step: Spot) {
  @has_made_for_ring = is_earned(:ring, @has_made_for_ring, now, step)
  @has_made_for_gold = is_earned(:gold, @has_made_for_gold, now, step)
}

// Help is earned by a step toward a goal, and lapses when that goal goes.
fn is_earned(goal: Goal, was_earned: Bool, now: Game, step: Spot) -> Bool {
  place_of(goal, now) is some(place) and (was_earned or is_nearer(step, now.head, place))
}

// Where she heads while nobody steers her. The nearer place gets her, and the ring on a tie. The
// other then gives up, or she could be pulled to and fro at the ink's edge.
pub fn Help.finish_move(edit self, now: Game) -> Spot {
  ring = if @has_made_for_ring { place_to_ease_to(:ring, now) } else { none }
  gold = if @has_made_for_gold { place_to_ease_to(:gold, now) } else { none }
  (goal, place) = match (ring, gold) {
    (some(at_ring), some(at_gold)) if is_nearer(at_gold, at_ring, now.head) => (Goal.gold, at_gold)
    (some(at_ring), _) => (Goal.ring, at_ring)
    (none, some(at_gold)) => (Goal.gold, at_gold)
    (none, none) => return now.head
  }

  self = Help { has_made_for_ring: goal == :ring, has_made_for_gold: goal == :gold }
  place
}

// A target still shows under its outline, but by then it's the place to get away from.
fn place_of(goal: Goal, now: Game) -> Spot? {
  match (goal, now.standing) {
    (:ring, _) if now.phase == :falling => now.volley.ring
    (:gold, :target(target)) if now.phase == :stalking => target
    (:gold, :wreath(wreath)) => wreath
    else => none
  }
}

// This is none if the goal is too far off, or would do her no good.
fn place_to_ease_to(goal: Goal, now: Game) -> Spot? {
  place = try place_of(goal, now)
  if frame.gap(now.head, place) > longest_overshoot { return none }
  does_good = match (goal, now.standing) {
    (:ring, _) => is_in_peril(now, now.head)
    (:gold, :target(_)) => true
    (:gold, _) => is_in_peril(now, now.head) or would_win(place, now)
  }

  if does_good { place } else { none }
}

// Whether heading for the wreath would have her in it at the thump, with a clean face. This goes by
// her real strides, since `can_reach` would give up on many a wreath that's across clean paper.
pub fn would_win(wreath: Spot, now: Game) -> Bool {
  claim if now.standing == :wreath(wreath) and can_reach(now.head, wreath, now.ticks_left) {
    result
  }

  var head = now.head
  for ticks in 0..now.ticks_left {
    invariant frame.gap(head, wreath)
      <= max(0, frame.gap(now.head, wreath) - frame.slowest_stride * ticks)

    head = frame.slide(head, wreath, envelope.is_in_ink(now.letter.postmarks, head))
  }

  commission.is_posed(head, wreath) and not is_in_peril(now, head)
}

fn is_in_peril(now: Game, head: Spot) -> Bool {
  now.volley.marks.any(mark => mark.touches(head)) or envelope.is_in_ink(now.letter.postmarks, head)
}

// Whether `spot` is nearer than `other` is to `place`.
fn is_nearer(spot: Spot, other: Spot, place: Spot) -> Bool {
  squared_distance(spot, place.x, place.y) < squared_distance(other, place.x, place.y)
}

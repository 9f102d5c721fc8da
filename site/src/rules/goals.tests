// What the tests' players make for.
import ./frame { Spot }
import ./game { Game }

// A player takes 0.36 seconds to notice anything.
pub const ticks_to_notice = 18

// This is the gold while it counts, if she wants it, and otherwise the ring, if that's showing.
// With it comes the number of ticks for which it has shown.
pub fn goal_of(journey: Game, wants_gold: Bool) -> (Spot, Int)? {
  match (journey.phase, journey.standing) {
    (:stalking, :target(target)) if wants_gold => (target, journey.ticks_stalked())
    (:falling, :wreath(wreath)) if wants_gold => (wreath, journey.ticks_outlined())
    (:falling, _) => (journey.volley.ring, journey.ticks_outlined())
    else => none
  }
}

pub fn noticed_goal(journey: Game, wants_gold: Bool = false) -> Spot? {
  (goal, age) = try goal_of(journey, wants_gold)
  if age >= ticks_to_notice { goal } else { none }
}

// The collector's terms: the rules for commissions that compare one tick with the next. Each is
// proved for every state that a game can be in, and for wherever the player steers.
import ./commission { are_apart, is_within }
import ./frame { Spot, can_reach }
import ./game { Game, noticing_ticks }
import ./promises { after_tick }

// When a bull's-eye's date circle begins to stalk her, she gets a target that she has time to
// reach, unless it's withdrawn. No target appears at any other time.
pub proof fn a_target_comes_with_the_date_circle(now: Game, destination: Spot) {
  claim if after_tick(now, destination) returns next {
    if now.standing == :open
        and now.wanted() == :bulls_eye
        and next.phase == :stalking
        and next.dies()[0] == :date_circle {
      next.standing is :target(_) | :withdrawn
    }
  }

  claim if after_tick(now, destination) returns next {
    if now.standing is not :target(_) and next.standing is :target(target) {
      now.standing == :open
        and now.phase != :stalking
        and next.phase == :stalking
        and next.ticks_stalked() == 0
        and are_apart(100, next.head, target)
        and can_reach(next.head, target, next.ticks_left - noticing_ticks)
    }
  }
}

pub proof fn a_wreath_comes_with_the_first_outlines(now: Game, destination: Spot) {
  spec is_due = now.wanted() == :pose
    and now.standing == :open
    and now.phase == :stalking
    and now.ticks_left <= 1
  claim if after_tick(now, destination) returns next {
    if is_due { next.standing is :wreath(_) | :withdrawn }
  }

  claim if after_tick(now, destination) returns next {
    if now.standing is not :wreath(_) and next.standing is :wreath(wreath) {
      is_due and can_reach(next.head, wreath, next.ticks_left - noticing_ticks)
    }
  }
}

pub proof fn gold_holds_still_until_the_thump(now: Game, destination: Spot) {
  spec is_thump = now.phase == :falling and now.ticks_left <= 1
  claim if after_tick(now, destination) returns next {
    if now.standing is :target(_) | :wreath(_) {
      if is_thump { next.standing is :won | :missed } else { next.standing == now.standing }
    }
  }
}

// If she's within the keys' leeway of the target when the outline appears, it's centered on her.
pub proof fn the_date_circle_is_centered_at_the_target(now: Game, destination: Spot) {
  claim if after_tick(now, destination) returns next {
    if now.phase == :stalking and next.phase == :falling and now.standing is :target(target) {
      if frame.gap(next.head, target) <= 3 {
        (next.volley.marks[0].x, next.volley.marks[0].y) == (next.head.x, next.head.y)
      }
    }
  }
}

// If she makes for the target while it's in reach, it stays in reach until she's on it.
pub proof fn she_can_reach_the_target(now: Game, target: Spot) {
  require now.standing == :target(target) and now.phase == :stalking
  require can_reach(now.head, target, now.ticks_left)
  claim if after_tick(now, target) returns next {
    if next.phase == :stalking {
      can_reach(next.head, target, next.ticks_left)
    } else {
      next.head == target
    }
  }
}

// If she makes for the wreath while it's in reach, it stays in reach until she has won.
pub proof fn she_can_win_the_wreath(now: Game, wreath: Spot) {
  require now.standing == :wreath(wreath) and can_reach(now.head, wreath, now.ticks_left)
  claim if after_tick(now, wreath) returns next {
    if next.phase == :falling {
      can_reach(next.head, wreath, next.ticks_left)
    } else {
      next.standing == :won
    }
  }

  a_commission_is_won_just_on_its_terms(now, wreath)
  promises.a_thump_spares_her_just_when_no_ink_touches_her(now, wreath)
  promises.only_outlined_marks_land(now, wreath)
}

// Whether a thump that lands now, with her face at `head`, is what the collector asked for.
spec fn is_as_asked(now: Game, head: Spot) -> Bool {
  match now.standing {
    :target(target) => is_within(20, target, now.volley.marks[0].x, now.volley.marks[0].y)
    :wreath(wreath) => is_within(15, wreath, head.x, head.y)
    :open => now.wanted() == :obliterator and now.clerk_tries == 1
    else => false
  }
}

pub proof fn a_commission_is_won_just_on_its_terms(now: Game, destination: Spot) {
  spec is_thump = now.phase == :falling and now.ticks_left <= 1
  claim if after_tick(now, destination) returns next {
    if not is_thump and next.standing == :won { now.standing == :won }
  }

  claim if after_tick(now, destination) returns next {
    if is_thump {
      (next.outcome.cost == 0) == next.face.is_as_clean_as(now.face)
    }
  }

  claim if after_tick(now, destination) returns next {
    if is_thump and now.standing != :won {
      (next.standing == :won) == (is_as_asked(now, next.head) and next.outcome.cost == 0)
    }
  }
}

// She isn't cheated of her chance, and she doesn't get a second.
pub proof fn there_is_one_chance(now: Game, destination: Spot) {
  claim if after_tick(now, destination) returns next {
    if now.standing == :open and next.standing == :missed {
      now.wanted() == :obliterator
        and (now.clerk_tries == 1 and next.outcome.cost > 0
          or now.clerk_tries == 0 and next.phase == :inspecting and not next.is_short())
    }
  }

  claim if after_tick(now, destination) returns next {
    if now.standing is :won | :missed | :withdrawn and next.letter.office == now.letter.office {
      next.standing == now.standing
    }
  }
}

// An office is listed once, when its commission is settled, and has a seal just if it was won.
pub proof fn the_seals_are_her_wins(now: Game, destination: Spot) {
  claim if after_tick(now, destination) returns next {
    next.commissions == now.commissions
      and (next.visits == now.visits
        or next.visits.last() is some(visit)
          and next.visits == now.visits + [visit]
          and now.standing is :won | :missed | :withdrawn
          and visit.won_commission == (now.standing == :won))
  }
}

// Whatever the commissions are, the same steering at the end of a phase brings the same marks, the
// same ring and the same clerk.
pub proof fn a_commission_changes_only_the_waits(now: Game, other: Game, destination: Spot) {
  require now.is_like(other) and (now.ticks_left > 1) == (other.ticks_left > 1)
  claim stay_alike(now, other, destination)

  // The prover takes the ends of the longer phases one at a time.
  prove now.inked == other.inked
  prove if now.phase == :stalking { stay_alike(now, other, destination) }
  prove if now.phase == :falling { stay_alike(now, other, destination) }
  prove if now.phase == :inspecting and now.needs_clerk() { stay_alike(now, other, destination) }
  prove if now.phase == :inspecting and not now.needs_clerk() {
    stay_alike(now, other, destination)
  }

  prove if now.phase is :arriving | :lifting { stay_alike(now, other, destination) }
}

spec fn stay_alike(now: Game, other: Game, destination: Spot) -> Bool {
  if after_tick(now, destination) returns next {
    if after_tick(other, destination) returns other_next { next.is_like(other_next) }
  }
}

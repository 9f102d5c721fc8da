// What the controls and the keys' help promise. Each is proved for every state of both, and of the
// game.
import ./help { Help, longest_overshoot, would_win }
import ./rules/commission
import ./rules/frame { Spot, can_reach, squared_distance }
import ./rules/game { Game }
import ./rules/marks { leeway }
import ./steering { Heading, Steering, ahead_of, full_reach }

// The player holds a key for each axis on which she's farther than the leeway from `goal`.
spec fn is_held_toward(controls: Steering, head: Spot, goal: Spot) -> Bool {
  controls.pointer is none
    and controls.heading().x == way_to_go(goal.x - head.x)
    and controls.heading().y == way_to_go(goal.y - head.y)
}

spec fn way_to_go(distance: Int) -> Int {
  if distance.abs() <= leeway { 0 } else { distance.sign() }
}

fn unaided(take controls: Steering, head: Spot) -> Spot { controls.next_destination(head) }

fn aided(take controls: Steering, now: Game, shows_ring: Bool) -> Spot {
  controls.steer(now, shows_ring)
}

fn help_after(take controls: Steering, now: Game, shows_ring: Bool) -> Help {
  _ = controls.steer(now, shows_ring)
  controls.help
}

fn paused(take controls: Steering) -> Steering {
  controls.pause()
  controls
}

spec fn gold_that_counts(now: Game) -> Spot? {
  match now.standing {
    :target(target) if now.phase == :stalking => target
    :wreath(wreath) => wreath
    else => none
  }
}

spec fn is_nearer(spot: Spot, other: Spot, goal: Spot) -> Bool {
  squared_distance(spot, goal.x, goal.y) < squared_distance(other, goal.x, goal.y)
}

spec fn is_let_go(controls: Steering) -> Bool {
  controls.keys.is_empty() and controls.new_keys.is_empty() and controls.pointer is none
}

spec fn is_on_clean_paper(now: Game) -> Bool {
  every mark in now.volley.marks { not mark.touches(now.head) }
    and every postmark in now.letter.postmarks { not postmark.mark.touches(now.head) }
}

spec fn ring_could_help(now: Game, controls: Steering) -> Bool {
  controls.help.has_made_for_ring
    and now.phase == :falling
    and frame.gap(now.head, now.volley.ring) <= 45
    and not is_on_clean_paper(now)
}

spec fn gold_could_help(now: Game, controls: Steering, gold: Spot) -> Bool {
  controls.help.has_made_for_gold
    and frame.gap(now.head, gold) <= 45
    and (now.standing == :target(gold) and now.phase == :stalking
      or now.standing == :wreath(gold) and (not is_on_clean_paper(now) or would_win(gold, now)))
}

// She'll go on to wherever the mouse or a finger was sending her, and otherwise stay put.
pub proof fn a_pause_keeps_just_the_pointer(now: Game, controls: Steering, shows_ring: Bool) {
  claim aided(paused(controls), now, shows_ring) == (controls.pointer else now.head)
  claim paused(controls).follows_mouse() == controls.follows_mouse()
}

pub proof fn only_a_key_earns_help(now: Game, controls: Steering, shows_ring: Bool) {
  spec (before, after) = (controls.help, help_after(controls, now, shows_ring))
  spec is_keyed = not controls.keys.is_empty() or not controls.new_keys.is_empty()
  spec step = frame.slide(now.head, aided(controls, now, shows_ring), true)

  // The key has to take her nearer the ring, and the help lapses when the outlines go.
  claim if after.has_made_for_ring {
    now.phase == :falling
      and shows_ring
      and (before.has_made_for_ring or is_keyed and is_nearer(step, now.head, now.volley.ring))
  }

  // It's the same with the gold, for as long as that counts.
  claim if after.has_made_for_gold {
    shows_ring
      and gold_that_counts(now) is some(gold)
      and (before.has_made_for_gold or is_keyed and is_nearer(step, now.head, gold))
  }

  // So if nobody steers her after they appear, she stays put.
  claim if is_let_go(controls) and not before.has_made_for_ring and not before.has_made_for_gold {
    aided(controls, now, shows_ring) == now.head
  }
}

// Help never overrides a key, the mouse or a finger, and only heads her for the ring or the gold.
pub proof fn help_only_finishes_a_move(now: Game, controls: Steering, shows_ring: Bool) {
  spec destination = aided(controls, now, shows_ring)
  claim if destination != unaided(controls, now.head) {
    is_let_go(controls)
      and shows_ring
      and (destination == now.volley.ring and ring_could_help(now, controls)
        or gold_could_help(now, controls, destination))
  }
}

// Help does come at the gold, unless the ring could help too and is at least as near.
pub proof fn the_nearer_place_gets_her(now: Game, controls: Steering, gold: Spot) {
  spec ring = now.volley.ring
  spec is_ring_as_near =
    squared_distance(now.head, ring.x, ring.y) <= squared_distance(now.head, gold.x, gold.y)

  require is_let_go(controls) and gold_could_help(now, controls, gold)

  claim aided(controls, now, true)
    == if ring_could_help(now, controls) and is_ring_as_near { ring } else { gold }
}

fn after_steering(take now: Game, take controls: Steering, shows_ring: Bool) -> Game {
  now.tick(controls.steer(now, shows_ring))
  now
}

// The keys' eight directions keep the ring in reach, and have her beside it when the marks land.
pub proof fn the_keys_reach_the_ring(now: Game, controls: Steering, shows_ring: Bool) {
  spec ring = now.volley.ring

  require now.phase == :falling and can_reach(now.head, ring, now.ticks_left)
  require is_held_toward(controls, now.head, ring)

  claim if after_steering(now, controls, shows_ring) returns next {
    if next.phase == :falling {
      can_reach(next.head, ring, next.ticks_left)
    } else {
      frame.gap(next.head, ring) <= leeway
    }
  }

  // The ring is too far from a wreath for the keys' help to draw her off it.
  if now.standing is :wreath(wreath) { ring_is_beyond_help(ring, wreath) }
  help_only_finishes_a_move(now, controls, shows_ring)
  prove aided(controls, now, shows_ring) == unaided(controls, now.head)
    or aided(controls, now, shows_ring) == ring
  held_keys_gain_ground(now.head, ring, controls.heading(), frame.slowest_stride)
  held_keys_gain_ground(now.head, ring, controls.heading(), full_reach)
}

// They do the same for the gold, whose shadow or outlines are showing.
pub proof fn the_keys_reach_the_gold(now: Game, controls: Steering, shows_ring: Bool, gold: Spot) {
  require now.standing == :wreath(gold) or now.standing == :target(gold) and now.phase == :stalking
  require can_reach(now.head, gold, now.ticks_left) and is_held_toward(controls, now.head, gold)

  claim if after_steering(now, controls, shows_ring) returns next {
    if next.phase == now.phase {
      can_reach(next.head, gold, next.ticks_left)
    } else {
      frame.gap(next.head, gold) <= leeway
    }
  }

  // A wreath is too far from the ring for the keys' help to draw her off it.
  if now.phase == :falling { ring_is_beyond_help(now.volley.ring, gold) }
  help_only_finishes_a_move(now, controls, shows_ring)
  prove aided(controls, now, shows_ring) == unaided(controls, now.head)
    or aided(controls, now, shows_ring) == gold
  held_keys_gain_ground(now.head, gold, controls.heading(), frame.slowest_stride)
  held_keys_gain_ground(now.head, gold, controls.heading(), full_reach)
}

proof fn ring_is_beyond_help(ring: Spot, wreath: Spot) {
  require commission.are_apart(80, ring, wreath)
  claim frame.gap(ring, wreath) > longest_overshoot + leeway
}

proof fn held_keys_gain_ground(head: Spot, goal: Spot, heading: Heading, reach: u8) {
  require reach >= frame.slowest_stride
  require heading.x == way_to_go(goal.x - head.x) and heading.y == way_to_go(goal.y - head.y)
  claim every is_in_ink: Bool {
    frame.gap(frame.slide(head, ahead_of(head, heading, reach), is_in_ink), goal)
      <= max(leeway, frame.gap(head, goal) - frame.slowest_stride)
  }
}

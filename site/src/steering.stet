// Turns the keys, the mouse and a finger into one spot for her to head for.
import ./help { Help, longest_overshoot, would_win }
import ./rules/commission
import ./rules/frame { Spot, can_reach, squared_distance }
import ./rules/game { Game }
import ./rules/marks { leeway }

pub table Direction | x: Int | y: Int {
  left              | -1     | 0
  right             | 1      | 0
  up                | 0      | -1
  down              | 0      | 1
}

// Keys go by their place on the keyboard, so that WASD works in any layout.
pub table direction_of(code: Str) -> Direction? {
  "ArrowLeft" or "KeyA"  => :left
  "ArrowRight" or "KeyD" => :right
  "ArrowUp" or "KeyW"    => :up
  "ArrowDown" or "KeyS"  => :down
  else                   => none
}

// A key moves her gently at first, so that a tap can ease her into a tight spot.
const gentle_ticks = 4

// After that she heads for a spot this far off, which tells the clerk where she's going.
const full_reach = 100

pub type Steering {
  keys: List<Text> = [],
  // These went down since the last tick, and count for the next even if they're up by then.
  new_keys: List<Text> = [],
  ticks_held: Int = 0,
  pointer: Spot? = none,
  // A finger put the pointer there, and not the mouse.
  is_dragged: Bool = false,
  help: Help = Help {},
}

pub fn Steering.new() -> Steering { Steering {} }

pub fn Steering.press(edit self, code: Str) {
  if @keys.is_empty() { @ticks_held = 0 }
  @pointer = none
  if @keys.has(code) { return }
  @keys.push(code)
  @new_keys.push(code)
  @help = Help {}
}

pub fn Steering.release(edit self, code: Str) { @keys.retain(key => key != code) }

pub fn Steering.point_at(edit self, x: F64, y: F64) {
  if @keys.is_empty() {
    @pointer = Spot.nearest(x.round().to_int_clamped(), y.round().to_int_clamped())
    @is_dragged = false
  }
}

// A drag moves the spot that she's heading for, which she may not have reached yet.
pub fn Steering.drag_by(edit self, head: Spot, across: F64, down: F64) {
  from = @pointer else head
  @point_at(F64(from.x) + across, F64(from.y) + down)
  @is_dragged = true
}

pub fn Steering.follows_mouse(self) -> Bool { @pointer is not none and not @is_dragged }

// A key that's let go during a pause may never be reported, so this lets go of them all.
pub fn Steering.pause(edit self) {
  // She'll go on to wherever the mouse or a finger was sending her, and otherwise stay put.
  claim every now: Game {
    every shows_ring: Bool { aided(self, now, shows_ring) == (old @pointer else now.head) }
  }

  claim @follows_mouse() == old @follows_mouse()

  self = Steering { pointer: @pointer, is_dragged: @is_dragged }
}

// Where she heads in this tick, with any help that the keys have earned.
pub fn Steering.steer(edit self, now: Game, shows_ring: Bool) -> Spot {
  // Only a key that takes her nearer the ring earns help, and it lapses when the outlines go.
  claim if @help.has_made_for_ring {
    now.phase == :falling
      and shows_ring
      and (old @help.has_made_for_ring
        or old @is_keyed()
          and is_nearer(frame.slide(now.head, result, true), now.head, now.volley.refuge))
  }

  // It's the same with the gold, for as long as that counts.
  claim if @help.has_made_for_gold {
    shows_ring
      and gold_that_counts(now) is some(gold)
      and (old @help.has_made_for_gold
        or old @is_keyed() and is_nearer(frame.slide(now.head, result, true), now.head, gold))
  }

  // So if nobody steers her after they appear, she stays put.
  claim if not old @help.has_made_for_ring and not old @help.has_made_for_gold {
    old @is_keyed() or old @pointer is not none or result == now.head
  }

  is_keyed = @is_keyed()
  target = @next_target(now.head)
  if shows_ring {
    @help.earn(now, if is_keyed { frame.slide(now.head, target, true) } else { now.head })
  } else {
    @help = Help {}
  }

  if is_keyed or @pointer is not none { target } else { @help.finish_move(now) }
}

fn Steering.is_keyed(self) -> Bool { not @keys.is_empty() or not @new_keys.is_empty() }

// Where the player is sending her, without any help.
fn Steering.next_target(edit self, head: Spot) -> Spot {
  if not @is_keyed() { return @pointer else head }

  @ticks_held += 1
  reach: u8 = if @ticks_held <= gentle_ticks { frame.slowest_stride } else { full_reach }
  heading = @heading()
  @new_keys.clear()
  ahead_of(head, heading, reach)
}

type Sign = Int where -1 <= it <= 1

// One of the eight directions, or none if both are zero.
data Heading { x: Sign, y: Sign }

fn Steering.heading(self) -> Heading {
  tapped = @new_keys.filter(key => not @keys.has(key))
  held = (tapped + @keys).filter_map(key => direction_of(key))
  Heading { x: held.sum(way => way.x).sign(), y: held.sum(way => way.y).sign() }
}

// A diagonal stops where it meets the frame. If just one axis were cut short there, she'd veer
// along the frame before she got to it, and be late for a refuge at its edge.
fn ahead_of(head: Spot, heading: Heading, reach: u8) -> Spot {
  edge = Spot.nearest(head.x + Int(reach) * heading.x, head.y + Int(reach) * heading.y)
  room = min((edge.x - head.x).abs(), (edge.y - head.y).abs())
  if room == 0 { return edge }

  distance = max(room, frame.slowest_stride)
  Spot.nearest(head.x + distance * heading.x, head.y + distance * heading.y)
}

// The player holds a key for each axis on which she's farther than the leeway from `goal`.
spec fn Steering.is_held_toward(self, head: Spot, goal: Spot) -> Bool {
  @pointer is none
    and @heading().x == way_to_go(goal.x - head.x)
    and @heading().y == way_to_go(goal.y - head.y)
}

spec fn way_to_go(distance: Int) -> Int {
  if distance.abs() <= leeway { 0 } else { distance.sign() }
}

fn unaided(take controls: Steering, head: Spot) -> Spot { controls.next_target(head) }

fn aided(take controls: Steering, now: Game, shows_ring: Bool) -> Spot {
  controls.steer(now, shows_ring)
}

spec fn gold_that_counts(now: Game) -> Spot? {
  match now.standing {
    :target(target) if now.phase == :stalking => target
    :wreath(wreath) => wreath
    else => none
  }
}

spec fn is_nearer(spot: Spot, other: Spot, goal: Spot) -> Bool {
  squared_distance(spot, goal.x, goal.y) < squared_distance(other, goal.x, goal.y)
}

spec fn Steering.is_let_go(self) -> Bool {
  @keys.is_empty() and @new_keys.is_empty() and @pointer is none
}

spec fn is_on_clean_paper(now: Game) -> Bool {
  every mark in now.volley.marks { not mark.touches(now.head) }
    and every postmark in now.letter.postmarks { not postmark.mark.touches(now.head) }
}

spec fn ring_could_help(now: Game, controls: Steering) -> Bool {
  controls.help.has_made_for_ring
    and now.phase == :falling
    and frame.gap(now.head, now.volley.refuge) <= 45
    and not is_on_clean_paper(now)
}

spec fn gold_could_help(now: Game, controls: Steering, gold: Spot) -> Bool {
  controls.help.has_made_for_gold
    and frame.gap(now.head, gold) <= 45
    and (now.standing == :target(gold) and now.phase == :stalking
      or now.standing == :wreath(gold) and (not is_on_clean_paper(now) or would_win(gold, now)))
}

// Help never overrides a key, the mouse or a finger, and only heads her for the ring or the gold.
pub proof fn help_only_finishes_a_move(now: Game, controls: Steering, shows_ring: Bool) {
  spec target = aided(controls, now, shows_ring)
  claim if target != unaided(controls, now.head) {
    controls.is_let_go()
      and shows_ring
      and (target == now.volley.refuge and ring_could_help(now, controls)
        or gold_could_help(now, controls, target))
  }
}

// Help does come at the gold, unless the ring could help too and is at least as near.
pub proof fn the_nearer_place_gets_her(now: Game, controls: Steering, gold: Spot) {
  spec ring = now.volley.refuge
  spec is_ring_as_near =
    squared_distance(now.head, ring.x, ring.y) <= squared_distance(now.head, gold.x, gold.y)

  require controls.is_let_go() and gold_could_help(now, controls, gold)

  claim aided(controls, now, true)
    == if ring_could_help(now, controls) and is_ring_as_near { ring } else { gold }
}

fn after_steering(take now: Game, take controls: Steering, shows_ring: Bool) -> Game {
  now.tick(controls.steer(now, shows_ring))
  now
}

// The keys' eight directions keep the refuge in reach, and have her beside it when the marks land.
pub proof fn the_keys_reach_the_refuge(now: Game, controls: Steering, shows_ring: Bool) {
  spec refuge = now.volley.refuge

  require now.phase == :falling and can_reach(now.head, refuge, now.ticks_left)
  require controls.is_held_toward(now.head, refuge)

  claim if after_steering(now, controls, shows_ring) returns next {
    if next.phase == :falling {
      can_reach(next.head, refuge, next.ticks_left)
    } else {
      frame.gap(next.head, refuge) <= leeway
    }
  }

  // The ring is too far from a wreath for the keys' help to draw her off it.
  if now.standing is :wreath(gold) { ring_is_beyond_help(refuge, gold) }
  help_only_finishes_a_move(now, controls, shows_ring)
  prove aided(controls, now, shows_ring) == unaided(controls, now.head)
    or aided(controls, now, shows_ring) == refuge
  held_keys_gain_ground(now.head, refuge, controls.heading(), frame.slowest_stride)
  held_keys_gain_ground(now.head, refuge, controls.heading(), full_reach)
}

// They do the same for the gold, whose shadow or outlines are showing.
pub proof fn the_keys_reach_the_gold(now: Game, controls: Steering, shows_ring: Bool, gold: Spot) {
  require now.standing == :wreath(gold) or now.standing == :target(gold) and now.phase == :stalking
  require can_reach(now.head, gold, now.ticks_left) and controls.is_held_toward(now.head, gold)

  claim if after_steering(now, controls, shows_ring) returns next {
    if next.phase == now.phase {
      can_reach(next.head, gold, next.ticks_left)
    } else {
      frame.gap(next.head, gold) <= leeway
    }
  }

  // A wreath is too far from the ring for the keys' help to draw her off it.
  if now.phase == :falling { ring_is_beyond_help(now.volley.refuge, gold) }
  help_only_finishes_a_move(now, controls, shows_ring)
  prove aided(controls, now, shows_ring) == unaided(controls, now.head)
    or aided(controls, now, shows_ring) == gold
  held_keys_gain_ground(now.head, gold, controls.heading(), frame.slowest_stride)
  held_keys_gain_ground(now.head, gold, controls.heading(), full_reach)
}

proof fn ring_is_beyond_help(ring: Spot, wreath: Spot) {
  require commission.are_apart(80, ring, wreath)
  claim frame.gap(ring, wreath) > longest_overshoot + leeway
}

proof fn held_keys_gain_ground(head: Spot, goal: Spot, heading: Heading, reach: u8) {
  require reach >= frame.slowest_stride
  require heading.x == way_to_go(goal.x - head.x) and heading.y == way_to_go(goal.y - head.y)
  claim every is_in_ink: Bool {
    frame.gap(frame.slide(head, ahead_of(head, heading, reach), is_in_ink), goal)
      <= max(leeway, frame.gap(head, goal) - frame.slowest_stride)
  }
}

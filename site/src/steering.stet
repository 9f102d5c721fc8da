// Turns the keys, the mouse and a finger into one spot for her to head for. What that promises is
// proved in steering_promises.stet.
import ./help { Help }
import ./rules/frame { Spot }
import ./rules/game { Game }

pub table Direction | x: Int | y: Int {
  left              | -1     | 0
  right             | 1      | 0
  up                | 0      | -1
  down              | 0      | 1
}

// Keys go by their place on the keyboard, so that WASD works in any layout.
pub table direction_of(code: Str) -> Direction? {
  "ArrowLeft" or "KeyA"  => :left
  "ArrowRight" or "KeyD" => :right
  "ArrowUp" or "KeyW"    => :up
  "ArrowDown" or "KeyS"  => :down
  else                   => none
}

// A key moves her gently at first, so that a tap can ease her into a tight spot.
const gentle_ticks = 4

// After that she heads for a spot this far off, which tells the clerk where she's going.
pub const full_reach = 100

pub type Steering {
  pub readonly keys: List<Text> = [],
  // These went down since the last tick, and count for the next even if they're up by then.
  pub readonly new_keys: List<Text> = [],
  ticks_held: Int = 0,
  pub readonly pointer: Spot? = none,
  // A finger put the pointer there, and not the mouse.
  is_dragged: Bool = false,
  pub readonly help: Help = Help {},
}

pub fn Steering.new() -> Steering { Steering {} }

pub fn Steering.press(edit self, code: Str) {
  if @keys.is_empty() { @ticks_held = 0 }
  @pointer = none
  if @keys.has(code) { return }
  @keys.push(code)
  @new_keys.push(code)
  @help = Help {}
}

pub fn Steering.release(edit self, code: Str) { @keys.retain(key => key != code) }

pub fn Steering.point_at(edit self, x: F64, y: F64) {
  if @keys.is_empty() {
    @pointer = Spot.nearest(x.round().to_int_clamped(), y.round().to_int_clamped())
    @is_dragged = false
  }
}

// A drag moves the spot that she's heading for, which she may not have reached yet.
pub fn Steering.drag_by(edit self, head: Spot, across: F64, down: F64) {
  from = @pointer else head
  @point_at(F64(from.x) + across, F64(from.y) + down)
  @is_dragged = true
}

pub fn Steering.follows_mouse(self) -> Bool { @pointer is not none and not @is_dragged }

// A key that's let go during a pause may never be reported, so this lets go of them all.
pub fn Steering.pause(edit self) {
  self = Steering { pointer: @pointer, is_dragged: @is_dragged }
}

// Where she heads in this tick, with any help that the keys have earned.
pub fn Steering.steer(edit self, now: Game, shows_ring: Bool) -> Spot {
  is_keyed = @is_keyed()
  destination = @next_destination(now.head)
  if shows_ring {
    @help.earn(now, if is_keyed { frame.slide(now.head, destination, true) } else { now.head })
  } else {
    @help = Help {}
  }

  if is_keyed or @pointer is not none { destination } else { @help.finish_move(now) }
}

fn Steering.is_keyed(self) -> Bool { not @keys.is_empty() or not @new_keys.is_empty() }

// Where the player is sending her, without any help.
pub fn Steering.next_destination(edit self, head: Spot) -> Spot {
  if not @is_keyed() { return @pointer else head }

  @ticks_held += 1
  reach: u8 = if @ticks_held <= gentle_ticks { frame.slowest_stride } else { full_reach }
  heading = @heading()
  @new_keys.clear()
  ahead_of(head, heading, reach)
}

pub type Sign = Int where -1 <= it <= 1

// One of the eight directions, or none if both are zero.
pub data Heading { x: Sign, y: Sign }

pub fn Steering.heading(self) -> Heading {
  tapped = @new_keys.filter(key => not @keys.has(key))
  held = (tapped + @keys).filter_map(key => direction_of(key))
  Heading { x: held.sum(way => way.x).sign(), y: held.sum(way => way.y).sign() }
}

// A diagonal stops where it meets the frame. If just one axis were cut short there, she'd veer
// along the frame before she got to it, and be late for a ring at its edge.
pub fn ahead_of(head: Spot, heading: Heading, reach: u8) -> Spot {
  edge = Spot.nearest(head.x + Int(reach) * heading.x, head.y + Int(reach) * heading.y)
  room = min((edge.x - head.x).abs(), (edge.y - head.y).abs())
  if room == 0 { return edge }

  distance = max(room, frame.slowest_stride)
  Spot.nearest(head.x + distance * heading.x, head.y + distance * heading.y)
}

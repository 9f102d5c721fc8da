// Turns the keys, the mouse and a finger into one spot for her to head for.
import ./rules/frame { Spot }

pub table Direction | x: Int | y: Int {
  left              | -1     | 0
  right             | 1      | 0
  up                | 0      | -1
  down              | 0      | 1
}

// Keys go by their place on the keyboard, so that WASD works in any layout.
pub table direction_of(code: Str) -> Direction? {
  "ArrowLeft" or "KeyA"  => :left
  "ArrowRight" or "KeyD" => :right
  "ArrowUp" or "KeyW"    => :up
  "ArrowDown" or "KeyS"  => :down
  else                   => none
}

// A key moves her gently at first, so that a tap can ease her into a tight spot.
const gentle_ticks = 4

pub type Steering { keys: List<Text> = [], ticks_held: Int = 0, pointer: Spot? = none }

pub fn Steering.new() -> Steering { Steering {} }

pub fn Steering.press(edit self, code: Str) {
  if @keys.is_empty() { @ticks_held = 0 }
  if not @keys.has(code) { @keys.push(code) }
  @pointer = none
}

pub fn Steering.release(edit self, code: Str) { @keys.retain(key => key != code) }

pub fn Steering.point_at(edit self, x: F64, y: F64) {
  if @keys.is_empty() {
    @pointer = Spot.nearest(x.round().to_int_clamped(), y.round().to_int_clamped())
  }
}

// This is called once for each tick.
pub fn Steering.next_target(edit self, head: Spot) -> Spot {
  if @keys.is_empty() { return @pointer else head }

  @ticks_held += 1
  reach = if @ticks_held <= gentle_ticks { frame.slowest_stride } else { 100 }
  held = @keys.filter_map(key => direction_of(key))
  Spot.nearest(
    head.x + reach * held.sum(way => way.x).sign(),
    head.y + reach * held.sum(way => way.y).sign(),
  )
}

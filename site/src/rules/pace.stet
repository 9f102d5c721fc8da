// Turns the time between frames into ticks.
import ./frame

const tick_microseconds = 1000 * frame.tick_ms

// After a stall the game picks up where it was, so that no outline comes and goes unseen.
const longest_frame_microseconds = 100_000

// This is the time that has passed since the last tick was due.
pub type Pace { spare_microseconds: Int where 0 <= it < tick_microseconds = 0 }

pub fn Pace.new() -> Pace { Pace {} }

// Returns how many ticks are due in a frame that comes this long after the last.
pub fn Pace.advance(edit self, microseconds: Size) -> Int {
  // No frame catches up on more than a tenth of a second, and otherwise play keeps real time.
  claim 0 <= result * frame.tick_ms <= 100
  claim result * tick_microseconds + @spare_microseconds
    == old @spare_microseconds + min(microseconds, 100_000)

  due = @spare_microseconds + min(microseconds, longest_frame_microseconds)
  @spare_microseconds = due % tick_microseconds
  due / tick_microseconds
}

pub fn Pace.tick_fraction(self) -> F64 { F64(@spare_microseconds) / F64(tick_microseconds) }

test "time that's left over from one frame counts toward the next, but a stall doesn't" {
  var pace = Pace()
  expect pace.advance(15_000) == 0 and pace.tick_fraction() == 0.75
  expect pace.advance(15_000) == 1 and pace.tick_fraction() == 0.5
  expect pace.advance(60_000_000) == 5
  expect pace.advance(0) == 0 and pace.tick_fraction() == 0.5
}

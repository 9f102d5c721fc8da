// The game that's being played, and the clock that drives it.
import ./rules/appraisal
import ./rules/frame
import ./rules/game { Game }
import ./saved
import ./sound
import ./steering { Steering }

pub type Screen = title | playing | delivered

pub var screen = Screen.title
pub var is_paused = false
pub var journey = Game(0)
pub live worth = appraisal.appraise(@journey.face, @journey.visits)

var controls = Steering()

// Frames fall between ticks, so she's drawn this far along from where the tick before left her.
var last_head = frame.sitting
var tick_fraction = 0.0

pub live head_x = between(@last_head.x, @journey.head.x)
pub live head_y = between(@last_head.y, @journey.head.y)
pub live time_left = F64(@journey.ticks_left) - @tick_fraction
pub live speed_across = @journey.head.x - @last_head.x

fn between(from: Int, to: Int) -> F64 { (F64(from) + F64(to - from) * @tick_fraction).round_to(1) }

pub fn start() {
  @journey = Game(Random.below(1 << 32))
  @controls = Steering()
  @last_head = @journey.head
  @screen = :playing
  resume()
  sound.announce(@journey)
}

// A key that's let go during a pause may never be reported, so this lets go of them all.
pub fn pause() {
  @is_paused = @screen == :playing
  @controls = Steering()
}

pub fn resume() {
  @is_paused = false
  sound.wake()
}

task pause_when_left {
  loop {
    await Window.wait_for(["blur", "visibilitychange"])
    pause()
  }
}

pub fn press_key(code: Str) { @controls.press(code) }
pub fn release_key(code: Str) { @controls.release(code) }
pub fn point_at(x: F64, y: F64) { @controls.point_at(x, y) }

// After a stall the game picks up where it was, so that no outline comes and goes unseen.
const longest_frame_ms = 100.0

task play {
  run while @screen == :playing and not @is_paused

  var last_frame = await Window.next_frame()
  while @journey.phase != :delivered {
    now = await Window.next_frame()
    @tick_fraction += min(now - last_frame, longest_frame_ms) / F64(frame.tick_ms)
    last_frame = now
    while @tick_fraction >= 1.0 {
      @tick_fraction -= 1.0
      tick()
    }
  }

  @last_head = @journey.head
  @screen = :delivered
  saved.record_offer(@worth.total())
}

fn tick() {
  @last_head = @journey.head
  phase_before = @journey.phase
  @journey.tick(@controls.next_target(@last_head))
  if @journey.phase != phase_before { sound.announce(@journey) }
}

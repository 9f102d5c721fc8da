// The game that's being played, and the clock that drives it.
import ./pointers
import ./rules/appraisal
import ./rules/frame
import ./rules/game { Game }
import ./rules/keepsake { Keepsake }
import ./rules/pace { Pace }
import ./saved
import ./sound
import ./steering { Steering }

pub type Screen = title | playing | delivered(Keepsake)

pub var screen = Screen.title
pub var is_paused = false
pub var journey = Game(0)

// A win is applauded for this long, which is over before the next outline.
pub const applause_ticks = 60
pub var applause_left = 0

var controls = Steering()
var clock = Pace()

pub live follows_mouse = @controls.follows_mouse()

// Frames fall between ticks, so she's drawn this far along from where the tick before left her.
var last_head = frame.sitting
live tick_fraction = @clock.tick_fraction()

pub live head_x = between(@last_head.x, @journey.head.x)
pub live head_y = between(@last_head.y, @journey.head.y)
pub live time_left = F64(@journey.ticks_left) - @tick_fraction
pub live speed_across = @journey.head.x - @last_head.x

fn between(from: Int, to: Int) -> F64 { (F64(from) + F64(to - from) * @tick_fraction).round_to(1) }

pub fn start() {
  @journey = Game(Random.below(1 << 32))
  @controls = Steering()
  @applause_left = 0
  @last_head = @journey.head
  @screen = :playing
  resume()
  sound.announce(@journey)
}

pub fn pause() {
  @is_paused = @screen == :playing
  @controls.pause()
}

pub fn resume() {
  @is_paused = false
  pointers.resume()
  sound.wake()
}

task pause_when_left {
  loop {
    await Window.wait_for(["blur", "visibilitychange"])
    pause()
  }
}

pub fn press_key(code: Str) { @controls.press(code) }
pub fn release_key(code: Str) { @controls.release(code) }

// A button or a finger that's still down goes on reporting its moves during a pause.
pub fn point_at(x: F64, y: F64) {
  if not @is_paused { @controls.point_at(x, y) }
}

pub fn drag_by(across: F64, down: F64) {
  if not @is_paused { @controls.drag_by(@journey.head, across, down) }
}

task play {
  run while @screen == :playing and not @is_paused

  var last_frame = await Window.next_frame()
  while @journey.phase != :delivered {
    now = await Window.next_frame()
    play_frame(now - last_frame)
    last_frame = now
  }

  kept = Keepsake(@journey)
  saved.record_offer(appraisal.appraise(kept.face, kept.visits).total())
  saved.keep_envelope(kept)
  show_envelope(kept)
}

pub fn show_envelope(kept: Keepsake) { @screen = :delivered(kept) }

fn play_frame(elapsed_ms: F64) {
  claim Game.tick.calls.size * frame.tick_ms <= 100

  ticks = @clock.advance((1000.0 * elapsed_ms).round().to_int_clamped(0, Size.largest()))
  for _ in 0..ticks { tick() }
}

fn tick() {
  @last_head = @journey.head
  phase_before = @journey.phase
  had_won = @journey.standing == :won
  @journey.tick(@controls.steer(@journey, saved.shows_ring))
  if @journey.phase != phase_before { sound.announce(@journey) }
  if @applause_left > 0 { @applause_left -= 1 }
  if @journey.standing == :won and not had_won {
    @applause_left = applause_ticks
    sound.fanfare()
  }
}

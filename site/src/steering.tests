import ./rules/frame { sitting }
import ./rules/game { Game }
import ./rules/goals { noticed_goal }

pub fn holding(codes: [Str]) -> Steering {
  var controls = Steering()
  for code in codes { controls.press(code) }
  controls
}

pub fn with_help(take earned: Help) -> Steering { Steering { help: earned } }

test "a key is gentle at first, and its repeats don't start that again" {
  var controls = holding(["ArrowUp"])
  for _ in 0..4 {
    expect controls.next_destination(sitting) == Spot { x: 230, y: 287 }
  }

  controls.press("ArrowUp")
  expect controls.next_destination(sitting) == Spot { x: 230, y: 190 }
  controls.release("ArrowUp")
  expect controls.next_destination(sitting) == sitting
}

pub const arrows: List<Text> = ["ArrowLeft", "ArrowRight", "ArrowUp", "ArrowDown"]

data Tap { way: Direction, ticks_down: Int where 0 <= it <= 4, ticks_up: Int where 1 <= it <= 3 }

test "a tap moves her 3 for each tick that it lasts, and counts as one at least" (taps: List<Tap>) {
  var controls = Steering(), head = sitting
  for tap in taps {
    distance = 3 * max(1, tap.ticks_down)
    expected = Spot.nearest(head.x + distance * tap.way.x, head.y + distance * tap.way.y)
    controls.press(arrows[Int(tap.way)])
    for tick in 0..tap.ticks_down + tap.ticks_up {
      if tick == tap.ticks_down { controls.release(arrows[Int(tap.way)]) }
      head = frame.slide(head, controls.next_destination(head), false)
    }

    expect head == expected
  }
}

test "opposite keys cancel, and two for the same way are no faster than one" {
  var controls = holding(["ArrowUp", "KeyS", "ArrowLeft", "KeyA"])
  expect controls.next_destination(sitting) == Spot { x: 227, y: 290 }
}

test "a mouse that's jogged while a key is held doesn't pull her away afterward" {
  var controls = holding(["KeyD"])
  controls.point_at(0.0, 0.0)
  expect controls.next_destination(sitting) == Spot { x: 233, y: 290 }
  controls.release("KeyD")
  expect controls.next_destination(sitting) == sitting
}

// Holds the arrows that point at `goal`, and lets go of each once she's within 3 of it that way.
pub fn hold_arrows(edit controls: Steering, head: Spot, goal: Spot) {
  (across, down) = (goal.x - head.x, goal.y - head.y)
  for (code, distance) in [
    ("ArrowLeft", -across),
    ("ArrowRight", across),
    ("ArrowUp", -down),
    ("ArrowDown", down),
  ] {
    if distance > 3 { controls.press(code) } else { controls.release(code) }
  }
}

// How far from `goal` the keys leave her, after wading for as long as the rules allow.
fn gap_left(from: Spot, goal: Spot) -> Int {
  var controls = Steering(), head = from
  for _ in 0..frame.ticks_to_reach(from, goal) {
    hold_arrows(edit controls, head, goal)
    head = frame.slide(head, controls.next_destination(head), true)
  }

  frame.gap(head, goal)
}

test "the keys get her through ink in the time that's allowed" (from: Spot, goal: Spot) {
  expect gap_left(from, goal) <= 3
}

test "a diagonal toward the frame doesn't veer along it early" {
  expect gap_left(Spot { x: 82, y: 92 }, Spot { x: 62, y: 116 }) <= 3
  expect gap_left(Spot { x: 130, y: 370 }, Spot { x: 230, y: 470 }) <= 3
}

test "once she's at the frame, a diagonal slides her along it at full speed" {
  var controls = holding(["ArrowDown", "ArrowRight"]), head = Spot { x: 100, y: 458 }
  for _ in 0..10 {
    head = frame.slide(head, controls.next_destination(head), false)
  }

  expect head == Spot { x: 100 + 4 * 3 + 6 * 7, y: 470 }
}

test "each key steers its own way" {
  (arrow, letter, x, y) = each(
    ("ArrowLeft", "KeyA", -1, 0),
    ("ArrowRight", "KeyD", 1, 0),
    ("ArrowUp", "KeyW", 0, -1),
    ("ArrowDown", "KeyS", 0, 1),
  )
  for code in [arrow, letter] { expect holding([code]).heading() == Heading { x, y } }
}

test "by the keys alone, she can set off 0.36 seconds late and stay clean" (
  seed: u16,
  lures: List<Spot>,
  shows_ring: Bool,
) {
  set_time_limit(120s)

  var journey = Game(seed), controls = Steering()
  while journey.phase != :delivered {
    goal = match journey.phase {
      :stalking if not lures.is_empty() => lures[journey.letter.postmarks.size % lures.size]
      else => noticed_goal(journey) else journey.head
    }

    hold_arrows(edit controls, journey.head, goal)
    journey.tick(controls.steer(journey, shows_ring))
  }

  expect journey.face.mood() == :radiant
}

type Device = keys | mouse | finger

test "wherever she strays before she notices it, she can win any gold with a clean face" (
  seed: u16,
  strays: List<Spot>,
  device: Device,
  shows_ring: Bool,
) {
  set_time_limit(120s)

  var journey = Game(seed), controls = Steering(), aimed = sitting
  while journey.phase != :delivered {
    astray = if strays.is_empty() {
      journey.head
    } else {
      strays[journey.letter.postmarks.size % strays.size]
    }

    goal = noticed_goal(journey, wants_gold: true) else astray
    match device {
      :keys => hold_arrows(edit controls, journey.head, goal)
      :mouse => controls.point_at(F64(goal.x), F64(goal.y))
      :finger => controls.drag_by(journey.head, F64(goal.x - aimed.x), F64(goal.y - aimed.y))
    }

    aimed = goal
    journey.tick(controls.steer(journey, shows_ring))
    expect journey.wanted() == :obliterator or journey.standing != :missed
  }

  expect journey.face.mood() == :radiant
}

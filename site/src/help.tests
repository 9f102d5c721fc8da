import ./rules/commission { Standing }
import ./rules/frame { sitting }
import ./rules/goals { goal_of, ticks_to_notice }
import ./rules/marks { Mark }
import ./steering { Steering, arrows, hold_arrows, holding }

// `golds` counts the targets and wreaths that were shown, and `seals` every commission won.
data Tally { rounds: Int = 0, inked: Int = 0, golds: Int = 0, golds_won: Int = 0, seals: Int = 0 }

// She waits 0.36 seconds, holds the arrows toward her goal, and lets go of each `late` ticks after
// she's within 3 of it that way.
fn play_late(journeys: Int, late: Int, wants_gold: Bool = false, shows_ring: Bool = true) -> Tally {
  var tally = Tally {}
  for seed in 0..journeys {
    var journey = Game(seed), controls = Steering()
    var held = Set<Int>(), releases = Map<Int, Int>(), tick = 0
    while journey.phase != :delivered {
      (head, was_falling) = (journey.head, journey.phase == :falling)
      had_gold = journey.standing is :target(_) | :wreath(_)
      (goal, age) = goal_of(journey, wants_gold) else (head, 0)
      for way, distance in [head.x - goal.x, goal.x - head.x, head.y - goal.y, goal.y - head.y] {
        if age == ticks_to_notice and distance > 3 {
          controls.press(arrows[way])
          held.add(way)
        } else if held.has(way) and (distance <= 3 or age == 0) {
          _ = held.swap_remove(way)
          releases[way] = tick + late
        }

        if releases.get(way) == tick { controls.release(arrows[way]) }
      }

      journey.tick(controls.steer(journey, shows_ring))
      tick += 1
      if was_falling and journey.phase == :lifting {
        tally.rounds += 1
        if journey.outcome.cost > 0 { tally.inked += 1 }
        if had_gold { tally.golds += 1 }
        if had_gold and journey.standing == :won { tally.golds_won += 1 }
      }
    }

    tally.seals += journey.visits.count(visit => visit.has_seal())
  }

  tally
}

test "letting go of the keys 60 or 100 ms late inks her in at most 2 rounds in 100" {
  set_time_limit(120s)

  tally = play_late(20, each(60, 100) / frame.tick_ms)
  expect 100 * tally.inked <= 2 * tally.rounds

  // She only steered for the ring, so the collector owes her next to nothing.
  expect tally.seals <= 6
}

test "letting go of the keys late still wins most of the gold, and on time wins it all" {
  set_time_limit(120s)

  (late_ms, percent) = each((100, 80), (60, 90), (0, 100))
  tally = play_late(20, late_ms / frame.tick_ms, wants_gold: true)
  expect tally.golds >= 90 and 100 * tally.golds_won >= percent * tally.golds
}

test "without the ring, late keys get no help" {
  tally = play_late(3, 5, shows_ring: false)
  expect 10 * tally.inked > tally.rounds
}

// Follows the ring by the keys, until a new outline is on her with the ring 30 away.
fn beside_the_ring() -> (Game, Steering) {
  for seed in 0..20 {
    var journey = Game(seed), controls = Steering()
    while journey.phase != :delivered {
      (head, ring) = (journey.head, journey.volley.ring)
      is_new = journey.phase == :falling and journey.ticks_outlined() == 0
      if is_new and frame.gap(head, ring) == 30 { return (journey, controls) }
      hold_arrows(edit controls, head, ring)
      journey.tick(controls.steer(journey, true))
    }
  }

  panic("the ring was never that near")
}

fn let_marks_land(edit journey: Game, edit controls: Steering) {
  while journey.phase == :falling { journey.tick(controls.steer(journey, true)) }
}

// Holds the arrows toward `goal` for a tick.
fn tap_toward(edit journey: Game, edit controls: Steering, goal: Spot) {
  hold_arrows(edit controls, journey.head, goal)
  journey.tick(controls.steer(journey, true))
  for code in arrows { controls.release(code) }
}

test "if nothing is pressed under a new outline, she stays where she is and is inked" {
  var (journey, controls) = beside_the_ring()
  start = journey.head
  let_marks_land(edit journey, edit controls)
  expect journey.head == start and journey.outcome.cost > 0
}

test "once a key has made for the ring, she's eased clear, unless the player then steers otherwise" {
  var (journey, controls) = beside_the_ring()
  (start, ring) = (journey.head, journey.volley.ring)
  next_move = each("none", "key", "mouse", "finger")
  tap_toward(edit journey, edit controls, ring)
  match next_move {
    "key" => tap_toward(
      edit journey,
      edit controls,
      Spot.nearest(2 * start.x - ring.x, 2 * start.y - ring.y),
    )
    "mouse" => controls.point_at(F64(start.x), F64(start.y))
    "finger" =>
      controls.drag_by(journey.head, F64(start.x - journey.head.x), F64(start.y - journey.head.y))
    else => {}
  }

  let_marks_land(edit journey, edit controls)
  expect (journey.outcome.cost == 0) == (next_move == "none")
  expect (journey.head == start) == (next_move != "none")
}

test "a tap toward a distant ring doesn't do the dodging for her" {
  var journey = Game(1), controls = Steering()
  while journey.phase != :falling { journey.tick(sitting) }
  tap_toward(edit journey, edit controls, copy journey.volley.ring)
  let_marks_land(edit journey, edit controls)
  expect frame.gap(journey.head, sitting) == 3 and journey.outcome == :struck
}

// The outline and the ring are in whichever corners are far from the wreath.
fn by_a_lone_wreath(head: Spot, gold: Spot, ticks_left: Int) -> Game {
  ring = Spot.nearest(if gold.x < 230 { 460 } else { 0 }, if gold.y < 280 { 560 } else { 0 })
  mark = Mark { die: :date_circle, x: if gold.x < 230 { 460 } else { 0 }, y: 560 - ring.y }
  game.with_wreath(head, gold, ring, [mark], ticks_left)
}

type Offset = Int where -60 <= it <= 60
type Hold = Int where 1 <= it <= 12

test "wherever the keys leave her within 45 of the gold, she ends on it, and farther off she stays" (
  gold: Spot,
  across: Offset,
  down: Offset,
  is_wreath: Bool,
  ticks_held: Hold,
) {
  start = Spot.nearest(gold.x + across, gold.y + down)
  var controls = Steering()
  var journey = if is_wreath {
    by_a_lone_wreath(start, gold, 50)
  } else {
    game.with_target(start, gold)
  }

  phase = journey.phase

  // The keys aren't let go as she passes it, so they may leave her short of it or beyond it.
  hold_arrows(edit controls, start, gold)
  for _ in 0..ticks_held { journey.tick(controls.steer(journey, true)) }
  for code in arrows { controls.release(code) }
  left_at = journey.head
  while journey.phase == phase {
    before = journey.head
    journey.tick(controls.steer(journey, true))
    expect frame.gap(before, journey.head) <= 7
  }

  was_steered = frame.gap(start, gold) > 3
  expect journey.head == if was_steered and frame.gap(left_at, gold) <= 45 { gold } else { left_at }
}

const wreath = Spot { x: 300, y: 200 }

// The right arrow takes her through the wreath, and is let go with her at `x`.
fn overshoot_to(x: Int, shows_ring: Bool = true) -> (Game, Steering) {
  var journey = by_a_lone_wreath(Spot.nearest(x - 4 * 3 - 10 * 7, 200), wreath, 50)
  var controls = holding(["ArrowRight"])
  while journey.head.x < x { journey.tick(controls.steer(journey, shows_ring)) }
  controls.release("ArrowRight")
  expect journey.head == Spot.nearest(x, 200)
  (journey, controls)
}

test "she eases back into a wreath from up to 45 past it, unless the ring is turned off" {
  (x, shows_ring, wins) =
    each((335, true, true), (345, true, true), (346, true, false), (335, false, false))
  var (journey, controls) = overshoot_to(x, shows_ring: shows_ring)
  while journey.phase == :falling { journey.tick(controls.steer(journey, shows_ring)) }
  expect (journey.head, journey.standing)
    == if wins { (wreath, Standing.won) } else { (Spot.nearest(x, 200), Standing.missed) }
}

test "she stays beside a wreath if no key took her there" {
  beside = Spot { x: 335, y: 200 }
  by_mouse = each(false, true)
  var journey = by_a_lone_wreath(if by_mouse { sitting } else { beside }, wreath, 50)
  var controls = Steering()
  if by_mouse { controls.point_at(335.0, 200.0) }
  let_marks_land(edit journey, edit controls)
  expect journey.head == beside and journey.standing == :missed
}

test "a fresh press that leads away from the gold, the mouse or a finger cancels its help" {
  var (journey, controls) = overshoot_to(335)
  match each("key", "mouse", "finger") {
    "key" => tap_toward(edit journey, edit controls, Spot { x: 398, y: 200 })
    "mouse" => controls.point_at(338.0, 200.0)
    else => controls.drag_by(journey.head, 3.0, 0.0)
  }

  let_marks_land(edit journey, edit controls)
  expect journey.head == Spot { x: 338, y: 200 }
}

test "once a target's outline appears, she isn't drawn back under it" {
  var journey = game.with_target(Spot { x: 260, y: 200 }, wreath), controls = Steering()
  while journey.ticks_left > 2 { journey.tick(journey.head) }
  tap_toward(edit journey, edit controls, wreath)
  journey.tick(controls.steer(journey, true))
  expect journey.phase == :falling and journey.head == Spot { x: 270, y: 200 }
  let_marks_land(edit journey, edit controls)
  expect journey.head == Spot { x: 270, y: 200 }
}

// A cork's outline lies between the ring and the wreath, and touches her face from x = 234 to 286.
// A tap of the up arrow takes her nearer both, and leaves her at `x`.
fn between_ring_and_wreath(x: Int, ticks_left: Int) -> Game {
  cork = Mark { die: :cork, x: 260, y: 134 }
  ring = Spot { x: 220, y: 200 }
  var journey = game.with_wreath(Spot.nearest(x, 203), wreath, ring, [cork], ticks_left + 1)
  var controls = Steering()
  tap_toward(edit journey, edit controls, Spot.nearest(x, 0))
  let_marks_land(edit journey, edit controls)
  journey
}

test "between the ring and a wreath, the nearer gets her, and the ring on a tie" {
  (x, ends_at) = each((256, 228), (260, 232), (261, 300))
  journey = between_ring_and_wreath(x, 40)
  expect journey.head == Spot.nearest(ends_at, 200) and journey.outcome.cost == 0
}

test "she leaves clean paper for a wreath only if there's time to win it" {
  // It's 42 away, which is six strides, and she's in it after four.
  (ticks_left, ends_at) = each((3, 342), (4, 314), (6, 300))
  var journey = by_a_lone_wreath(Spot { x: 345, y: 200 }, wreath, ticks_left + 1)
  var controls = Steering()
  tap_toward(edit journey, edit controls, wreath)
  let_marks_land(edit journey, edit controls)
  expect journey.head == Spot.nearest(ends_at, 200)
  expect (journey.standing == :won) == (ends_at != 342)
}

test "help never inks a face that the keys left on clean paper, and never turns back" {
  set_time_limit(120s)

  // The ring is as near the wreath as it may be, and an outline juts out between them.
  ring = Spot { x: 243, y: 257 }
  mark = each(Mark { die: :cork, x: 222, y: 179 }, Mark { die: :cork, x: 321, y: 278 })
  ticks_left = each(2, 4, 6, 9, 20)
  for x in 250..=350 by 4 {
    for y in 150..=250 by 4 {
      var journey = game.with_wreath(Spot.nearest(x, y), wreath, ring, [mark], ticks_left)
      var controls = steering.with_help(Help { has_made_for_ring: true, has_made_for_gold: true })
      was_clean = not mark.touches(journey.head)
      var goals = Set<Spot>()
      while journey.ticks_left > 1 {
        goal = controls.steer(journey, true)
        if goal != journey.head { goals.add(goal) }
        journey.tick(goal)
      }

      landed_at = frame.slide(journey.head, controls.steer(journey, true), false)
      expect goals.size <= 1 and not (was_clean and mark.touches(landed_at))
    }
  }
}

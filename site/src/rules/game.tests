import ./marks { Mark }

// Plays a whole journey, in which `lure` picks where she waits while the dies stalk her. She sets
// off for the refuge as late as the rules allow.
fn play(seed: Int, lure: fn(Game) -> Spot) -> Game {
  var journey = Game(seed), bait = frame.sitting
  while journey.phase != :delivered {
    if journey.phase == :stalking and journey.ticks_left == stalking_ticks { bait = lure(journey) }
    has_noticed = journey.volley.warning - journey.ticks_left >= aim.reaction_ticks
    journey.tick(match journey.phase {
      :stalking => bait
      :falling if has_noticed => journey.volley.refuge
      else => journey.head
    })
  }

  journey
}

fn corner(_: Game) -> Spot { Spot.nearest(0, 0) }

// The first clean paper in reading order, so that the marks are packed side by side.
fn fresh_paper(journey: Game) -> Spot {
  for y in frame.highest..=frame.lowest by 21 {
    for x in frame.leftmost..=frame.rightmost by 21 {
      if not envelope.is_in_ink(journey.letter.postmarks, Spot { x, y }) { return Spot { x, y } }
    }
  }

  journey.volley.refuge
}

test "wherever she lures the marks, she can finish with a clean face" (
  seed: u16,
  lures: List<Spot>,
) {
  set_time_limit(120s)

  journey = play(seed, it => lures.get(it.letter.postmarks.size) else it.head)
  expect journey.face.mood() == :radiant

  circles = journey.letter.postmarks.filter(it => it.mark.die == :date_circle)
  expect circles.map(it => it.office) == [0, 1, 2, 3, 4, 5]
  expect circles.map(it => (it.office, it.day)) == journey.visits.map(it => (it.office, it.day))
}

test "if she's running when an outline appears, she can notice it and still turn back" {
  var journey = Game(1)
  while journey.letter.office < 4 or journey.phase != :stalking or journey.ticks_left > 5 {
    journey.tick(journey.volley.refuge)
  }

  // She runs for five ticks before the outline appears, and for 0.36 seconds after.
  far_corner = Spot { x: each(62, 398), y: each(92, 470) }
  for _ in 0..5 + 18 { journey.tick(far_corner) }
  while journey.phase == :falling { journey.tick(journey.volley.refuge) }
  expect journey.face.poise == 100
}

test "luring the marks onto fresh paper keeps the clerk away" {
  journey = play(each(1, 3, 4), fresh_paper)
  expect journey.visits.all(visit => visit.clerk_tries == 0)
  expect journey.letter.postmarks.size == 25
}

test "hiding in a corner brings the clerk back three times at every office" {
  journey = play(each(1, 2), corner)
  expect journey.visits.map(visit => visit.clerk_tries) == [3, 3, 3, 3, 3, 3]
  expect journey.letter.postmarks.count(it => it.mark.die == :obliterator) == 18
}

test "the clerk stops as soon as there's enough ink" {
  journey = play(1, it => if it.is_clerk_here() { frame.sitting } else { corner(it) })
  expect journey.visits[0].clerk_tries == 1 and journey.visits[0].inked >= 8
}

test "the ink that the clerk measures is what a count of every point gives, rounded down" {
  is_spread = each(false, true)
  journey = play(each(1, 2), it => if is_spread { fresh_paper(it) } else { corner(it) })
  var covered = 0
  for y in 0..560 {
    for x in 0..460 {
      if journey.letter.postmarks.any(it => it.mark.covers(x, y)) { covered += 1 }
    }
  }

  // His grid is coarser, and may be out by a quarter of a percent.
  expect -0.25 < 100.0 * F64(covered) / (460.0 * 560.0) - F64(journey.inked) < 1.25
}

test "if she never moves, she ends up inconsolable" {
  var journey = Game(1)
  while journey.phase != :delivered { journey.tick(journey.head) }
  expect journey.face.mood() == :inconsolable
}

test "the clerk aims where she's going, and an office where she is" {
  var journey = Game(1)
  right = Spot { x: frame.rightmost, y: 290 }
  expect journey.intent(right).target == frame.sitting
  while not journey.is_clerk_here() { journey.tick(journey.head) }
  expect journey.intent(right).target == Spot { x: 300, y: 290 }
}

// How many spots, of those that are 14 apart, would still have room for her after these marks.
fn spots_left(journey: Game, falling: [Mark]) -> Int {
  all = journey.letter.postmarks.map(it => it.mark) + falling
  var left = 0
  for y in 92..=470 by 14 {
    for x in 62..=398 by 14 {
      if all.all(mark => mark.leaves_room_at(Spot { x, y })) { left += 1 }
    }
  }

  left
}

test "on an inked stamp, a mark misses her only if her room is running out" {
  set_time_limit(120s)

  var on_target = 0, given_way = 0
  for seed in 0..10 {
    var journey = Game(seed)
    while journey.phase != :delivered {
      journey.tick(journey.volley.refuge)
      if journey.phase != :falling or journey.ticks_left != journey.volley.warning { continue }

      // She's at rest in the last green ring, so the clerk aims where she is too.
      first = journey.volley.marks[0]
      aimed = Mark { ..first, x: journey.head.x, y: journey.head.y }
      if first == aimed { on_target += 1 } else { given_way += 1 }
      if journey.volley.marks.size == 1 {
        expect (first == aimed) == (spots_left(journey, [aimed]) > 0)
      } else {
        expect (first == aimed) == aimed.leaves_room_at(journey.volley.refuge)
      }
    }
  }

  expect 0 < given_way < on_target
}

test "the clerk's outline appears ahead of her when she's on the move" {
  var journey = Game(1)
  while not journey.is_clerk_here() or journey.ticks_left > 1 { journey.tick(journey.head) }
  journey.tick(Spot { x: frame.rightmost, y: 290 })

  // She has waded 4 through the ink, and he allows for ten clean strides of 7.
  expect journey.volley.marks.map(mark => (mark.x, mark.y)) == [(304, 290)]
}

test "if she ends on top of a cork's mark, the envelope still shows it" {
  var journey = Game(1)
  while journey.letter.postmarks.size < 25 + 6 * 3 { journey.tick(corner(journey)) }
  cork = journey.letter.postmarks.last_where(it => it.mark.die == :cork and it.mark.x == 62)
    else panic("no cork was aimed at her")
  while journey.phase != :delivered { journey.tick(Spot.nearest(cork.mark.x, cork.mark.y)) }
  expect not cork.mark.touches(journey.head)
}

test "nothing changes once the letter is delivered" {
  delivered = play(1, corner)
  var journey = copy delivered
  journey.tick(frame.sitting)
  expect journey.phase == :delivered and journey.head == delivered.head
  expect journey.letter.postmarks == delivered.letter.postmarks
    and journey.visits == delivered.visits
}

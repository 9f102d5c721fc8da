// Plays a whole journey, in which `lure` picks where she waits while the dies stalk her. She sets
// off for the refuge as late as the rules allow.
fn play(seed: Int, lure: fn(Game) -> Spot) -> Game {
  var journey = Game(seed), bait = frame.sitting
  while journey.phase != :delivered {
    if journey.phase == :stalking and journey.ticks_left == stalking_ticks { bait = lure(journey) }
    has_noticed = journey.volley.warning - journey.ticks_left >= aim.reaction_ticks
    journey.tick(match journey.phase {
      :stalking => bait
      :falling if has_noticed => journey.volley.refuge
      else => journey.head
    })
  }

  journey
}

fn corner(_: Game) -> Spot { Spot.nearest(0, 0) }

// The first clean paper in reading order, so that the marks are packed side by side.
fn fresh_paper(journey: Game) -> Spot {
  for y in frame.highest..=frame.lowest by 21 {
    for x in frame.leftmost..=frame.rightmost by 21 {
      if not envelope.is_in_ink(journey.letter.postmarks, Spot { x, y }) { return Spot { x, y } }
    }
  }

  journey.volley.refuge
}

test "wherever she lures the marks, she can finish with a clean face" (
  seed: u16,
  lures: List<Spot>,
) {
  set_time_limit(120s)

  journey = play(seed, it => lures.get(it.letter.postmarks.size) else it.head)
  expect journey.face.mood() == :radiant

  circles = journey.letter.postmarks.filter(it => it.mark.die == :date_circle)
  expect circles.map(it => it.office) == [0, 1, 2, 3, 4, 5]
  expect circles.map(it => (it.office, it.day)) == journey.visits.map(it => (it.office, it.day))
}

test "luring the marks onto fresh paper keeps the clerk away" {
  journey = play(each(1, 3, 4), fresh_paper)
  expect journey.visits.all(visit => visit.clerk_tries == 0)
  expect journey.letter.postmarks.size == 25
}

test "hiding in a corner brings the clerk back three times at every office" {
  journey = play(each(1, 2), corner)
  expect journey.visits.map(visit => visit.clerk_tries) == [3, 3, 3, 3, 3, 3]
  expect journey.letter.postmarks.count(it => it.mark.die == :obliterator) == 18
}

test "the clerk stops as soon as there's enough ink" {
  journey = play(1, it => if it.is_clerk_here() { frame.sitting } else { corner(it) })
  expect journey.visits[0].clerk_tries == 1 and journey.visits[0].inked >= 8
}

test "if she never moves, she ends up inconsolable" {
  var journey = Game(1)
  while journey.phase != :delivered { journey.tick(journey.head) }
  expect journey.face.mood() == :inconsolable
}

test "the clerk aims where she's going, and an office where she is" {
  var journey = Game(1)
  right = Spot { x: frame.rightmost, y: 290 }
  expect journey.intent(right).target == frame.sitting
  while not journey.is_clerk_here() { journey.tick(journey.head) }
  expect journey.intent(right).target == Spot { x: 300, y: 290 }
}

test "nothing changes once the letter is delivered" {
  delivered = play(1, corner)
  var journey = copy delivered
  journey.tick(frame.sitting)
  expect journey.phase == :delivered and journey.head == delivered.head
  expect journey.letter.postmarks == delivered.letter.postmarks
    and journey.visits == delivered.visits
}

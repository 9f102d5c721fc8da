import ./appraisal
import ./goals { noticed_goal }
import ./marks { Mark }

// Plays a whole journey, in which `lure` picks where she waits while the dies stalk her. She sets
// off for the ring as late as the rules allow.
fn play(seed: Int, lure: fn(Game) -> Spot) -> Game { play_rounds(seed, lure).0 }

// This also returns the game as it was when each round's outlines appeared.
fn play_rounds(seed: Int, lure: fn(Game) -> Spot) -> (Game, List<Game>) {
  var rounds = List<Game>()
  var journey = Game(seed), bait = frame.sitting
  while journey.phase != :delivered {
    if journey.phase == :stalking and journey.ticks_stalked() == 0 { bait = lure(journey) }
    idle = if journey.phase == :stalking { bait } else { journey.head }
    journey.tick(noticed_goal(journey) else idle)
    if journey.phase == :falling and journey.ticks_outlined() == 0 { rounds.push(journey) }
  }

  (journey, rounds)
}

fn corner(_: Game) -> Spot { Spot.nearest(0, 0) }

// The first clean paper in reading order, so that the marks are packed side by side.
fn fresh_paper(journey: Game) -> Spot {
  for y in frame.highest..=frame.lowest by 21 {
    for x in frame.leftmost..=frame.rightmost by 21 {
      if not envelope.is_in_ink(journey.letter.postmarks, Spot { x, y }) { return Spot { x, y } }
    }
  }

  journey.volley.ring
}

test "wherever she lures the marks, she can finish with a clean face" (
  seed: u16,
  lures: List<Spot>,
) {
  set_time_limit(120s)

  journey = play(seed, it => lures.get(it.letter.postmarks.size) else it.head)
  expect journey.face.mood() == :radiant

  circles = journey.letter.postmarks.filter(it => it.mark.die == :date_circle)
  expect circles.map(it => it.office) == [0, 1, 2, 3, 4, 5]
  expect circles.map(it => (it.office, it.day)) == journey.visits.map(it => (it.office, it.day))
}

test "if she's running when an outline appears, she can notice it and still turn back" {
  var journey = Game(1)
  while journey.letter.office < 4 or journey.phase != :stalking or journey.ticks_left > 5 {
    journey.tick(journey.volley.ring)
  }

  // She runs for five ticks before the outline appears, and for 0.36 seconds after.
  far_corner = Spot { x: each(62, 398), y: each(92, 470) }
  for _ in 0..5 + 18 { journey.tick(far_corner) }
  while journey.phase == :falling { journey.tick(journey.volley.ring) }
  expect journey.face.poise == 100
}

test "luring the marks onto fresh paper keeps the clerk away" {
  journey = play(each(1, 3, 4), fresh_paper)
  expect journey.visits.all(visit => visit.clerk_tries == 0)
  expect journey.letter.postmarks.size == 25
}

test "hiding in a corner brings the clerk back three times at every office" {
  journey = play(each(1, 2), corner)
  expect journey.visits.map(visit => visit.clerk_tries) == [3, 3, 3, 3, 3, 3]
  expect journey.letter.postmarks.count(it => it.mark.die == :obliterator) == 18
}

test "the clerk stops as soon as there's enough ink" {
  journey = play(1, it => if it.is_clerk_here() { frame.sitting } else { corner(it) })
  expect journey.visits[0].clerk_tries == 1 and journey.visits[0].inked >= 8
}

test "the ink that the clerk measures is what a count of every point gives, rounded down" {
  is_spread = each(false, true)
  journey = play(each(1, 2), it => if is_spread { fresh_paper(it) } else { corner(it) })
  var covered = 0
  for y in 0..560 {
    for x in 0..460 {
      if journey.letter.postmarks.any(it => it.mark.covers(x, y)) { covered += 1 }
    }
  }

  // His grid is coarser, and may be out by a quarter of a percent.
  expect -0.25 < 100.0 * F64(covered) / (460.0 * 560.0) - F64(journey.inked) < 1.25
}

test "if she never moves, she ends up inconsolable" {
  var journey = Game(1)
  while journey.phase != :delivered { journey.tick(journey.head) }
  expect journey.face.mood() == :inconsolable
}

test "the clerk aims where she's going, and an office where she is" {
  var journey = Game(1)
  right = Spot { x: frame.rightmost, y: 290 }
  expect journey.intent(right).aim_point == frame.sitting
  while not journey.is_clerk_here() { journey.tick(journey.head) }
  expect journey.intent(right).aim_point == Spot { x: 300, y: 290 }
}

fn is_threatened(round: Game) -> Bool { round.volley.marks.any(mark => mark.touches(round.head)) }

fn is_centered(round: Game) -> Bool {
  (round.volley.marks[0].x, round.volley.marks[0].y) == (round.head.x, round.head.y)
}

fn deepest_pile(journey: Game) -> Int {
  var deepest = 0
  for y in 0..=560 {
    near = journey.letter.postmarks.filter(it => (it.mark.y - y).abs() < 100)
    for x in 0..=460 {
      deepest = max(deepest, near.count(it => it.mark.covers(x, y)))
    }
  }

  deepest
}

// The points of ink that the gauge gains when this round's marks land.
fn ink_added(take round: Game) -> Int {
  before = round.inked
  while round.phase == :falling { round.tick(round.volley.ring) }
  round.inked - before
}

test "if she only follows the ring, she has to dodge to the last office, and marks don't pile up" {
  set_time_limit(4m)

  var rounds = List<Game>(), piled_up = 0
  for seed in 0..20 {
    (journey, its_rounds) = play_rounds(seed, it => it.head)
    expect journey.face.mood() == :radiant
    rounds.append(its_rounds)
    if deepest_pile(journey) > 4 { piled_up += 1 }
  }

  for office in 0..6 {
    own = rounds.filter(it => it.letter.office == office and not it.is_clerk_here())
    expect own.size == (if office == 5 { 80 } else { 60 })
    expect 10 * own.count(is_threatened) >= 9 * own.size
    expect office >= 2 or own.all(is_centered)
  }

  expect piled_up <= 2
  missed = rounds.filter(it => it.is_clerk_here() and not is_threatened(it))
  expect 10 * missed.count(it => ink_added(it) >= 1) >= 9 * missed.size
}

// The spots, of those that are 14 apart, that have room for her before this round's marks land.
fn room_in(round: Game) -> List<Spot> {
  var room = List<Spot>()
  for y in 92..=470 by 14 {
    for x in 62..=398 by 14 {
      spot = Spot { x, y }
      if round.letter.postmarks.all(it => it.mark.leaves_room_at(spot)) { room.push(spot) }
    }
  }

  room
}

fn spots_left(room: [Spot], mark: Mark) -> Int { room.count(spot => mark.leaves_room_at(spot)) }

// She scatters the offices' marks at random, and then waits for the clerk where she is. So he comes
// often, and his tries use up her room.
fn wasteful(journey: Game) -> Spot {
  if journey.is_clerk_here() { return journey.head }
  var rng = copy journey.rng
  Spot.nearest(rng.between(62, 398), rng.between(92, 470))
}

test "a first mark is off center only to spare scarce room, and then still touches her" {
  set_time_limit(120s)

  var centered = 0, off_center = 0
  for seed in 0..10 {
    var own_rounds_left = 19
    for round in play_rounds(seed, wasteful).1 {
      if not round.is_clerk_here() { own_rounds_left -= 1 }
      (first, room) = (round.volley.marks[0], room_in(round))
      expect first.touches(round.head) and round.reserve() == 6 * own_rounds_left + 4
      if is_centered(round) {
        centered += 1
      } else {
        off_center += 1
        left = spots_left(room, Mark { ..first, x: round.head.x, y: round.head.y })
        expect left < min(room.size, round.reserve()) and spots_left(room, first) > left
      }
    }
  }

  expect 0 < off_center < centered
}

test "the clerk's outline appears ahead of her when she's on the move" {
  var journey = Game(1)
  while not journey.is_clerk_here() or journey.ticks_left > 1 { journey.tick(journey.head) }
  journey.tick(Spot { x: frame.rightmost, y: 290 })

  // She has waded 4 through the ink, and he allows for ten clean strides of 7.
  expect journey.volley.marks.map(mark => (mark.x, mark.y)) == [(304, 290)]
}

test "if she ends on top of a cork's mark, the envelope still shows it" {
  var journey = Game(1)
  while journey.letter.postmarks.size < 25 + 6 * 3 { journey.tick(corner(journey)) }
  cork = journey.letter.postmarks.last_where(it => it.mark.die == :cork and it.mark.x == 62)
    else panic("no cork was aimed at her")
  while journey.phase != :delivered { journey.tick(Spot.nearest(cork.mark.x, cork.mark.y)) }
  expect not cork.mark.touches(journey.head)
}

test "nothing changes once the letter is delivered" {
  delivered = play(1, corner)
  var journey = copy delivered
  journey.tick(frame.sitting)
  expect journey.phase == :delivered and journey.head == delivered.head
  expect journey.letter.postmarks == delivered.letter.postmarks
    and journey.visits == delivered.visits
}

// Plays on to the next thump. She waits for the outlines at `bait`, and then goes to `goal`.
fn take_thump(edit journey: Game, bait: Spot, goal: fn(Game) -> Spot) {
  while journey.phase != :falling { journey.tick(bait) }
  while journey.phase == :falling { journey.tick(goal(journey)) }
}

fn ring(journey: Game) -> Spot { journey.volley.ring }

// Port Drizzle has the obliterator, and is inspecting what its own rounds have left. She has had
// the first office's clerk stamp the middle, so that there's little for him to add there.
fn after_port_drizzle(inked: Int) -> Game {
  for seed in 0..200 {
    var journey = Game(seed)
    if journey.commissions[1] != :obliterator { continue }
    while journey.letter.office == 0 or journey.rounds_done < 3 {
      is_gathering = journey.letter.office == 0 and journey.clerk_tries < 2
      take_thump(edit journey, if is_gathering { frame.sitting } else { wasteful(journey) }, ring)
    }

    while journey.phase != :inspecting { journey.tick(journey.head) }
    if journey.inked == inked { return journey }
  }

  panic("no journey had just that much ink")
}

test "the clerk's first try decides the obliterator, whatever his second does" {
  dodges_first = each(true, false)
  var journey = after_port_drizzle(15)
  expect journey.standing == :open

  verdict: Standing = if dodges_first { :won } else { :missed }
  take_thump(edit journey, frame.sitting, it => if dodges_first { ring(it) } else { it.head })
  expect journey.clerk_tries == 1 and journey.standing == verdict

  take_thump(edit journey, frame.sitting, it => if dodges_first { it.head } else { ring(it) })
  expect journey.clerk_tries == 2 and (journey.outcome == :struck) == dodges_first
  expect journey.standing == verdict
}

test "with enough ink no clerk comes, so the obliterator is missed" {
  var journey = after_port_drizzle(16)
  expect journey.standing == :missed
  while journey.letter.office == 1 { journey.tick(journey.head) }
  expect journey.visits[1].clerk_tries == 0 and not journey.visits[1].has_seal()
  expect journey.standing == :open
}

// The first office has stained her. Now the second's outlines are up, with this wreath.
fn posing_at(wreath: Spot) -> Game {
  var journey = Game(1)
  journey.commissions = [:obliterator, :pose, :pose, :bulls_eye, :bulls_eye, :pose]
  corner = Spot { x: 398, y: 92 }
  while journey.letter.office == 0 or journey.phase != :falling { journey.tick(corner) }
  expect journey.standing is :wreath(_) and not journey.face.stains.is_empty()
  journey.standing = :wreath(wreath)
  journey
}

test "a pose is won within 15 of the wreath, though she was stained before" {
  var journey = posing_at(Spot { x: 120, y: 400 })
  (place, verdict) = each(
    (Spot { x: 129, y: 412 }, Standing.won),
    (Spot { x: 130, y: 412 }, Standing.missed),
    (ring(journey), Standing.missed),
  )

  before = copy journey.face
  take_thump(edit journey, place, _ => place)
  expect journey.head == place and journey.standing == verdict
  expect journey.outcome.cost == 0 and journey.face.stains == before.stains

  // There's no second wreath.
  take_thump(edit journey, place, it => {
    expect it.standing == verdict
    ring(it)
  })
}

test "a splash spoils a pose" {
  var journey = Game(1)
  journey.commissions = [:obliterator, :pose, :pose, :bulls_eye, :bulls_eye, :pose]
  while journey.letter.office == 0 { journey.tick(Spot { x: 398, y: 92 }) }
  while journey.phase != :falling { journey.tick(frame.sitting) }
  puddle = Spot { x: 398, y: 92 }
  journey.standing = :wreath(puddle)
  take_thump(edit journey, puddle, _ => puddle)
  expect journey.head == puddle and journey.outcome == :splashed and journey.standing == :missed
}

// The second office's date circle has begun to stalk her, with a target at (300, 200).
fn stalked_for_bulls_eye(has_poise: Bool) -> Game {
  var journey = Game(1)
  journey.commissions = [:obliterator, :bulls_eye, :pose, :pose, :bulls_eye, :pose]
  while journey.letter.office == 0 or journey.phase != :stalking {
    is_dodging = has_poise and journey.phase == :falling
    journey.tick(if is_dodging { ring(journey) } else { Spot { x: 150, y: 400 } })
  }

  expect journey.standing is :target(_) and journey.face.poise == (if has_poise { 100 } else { 0 })
  journey.standing = :target(Spot { x: 300, y: 200 })
  journey
}

test "a bull's-eye is won if the date circle lands within 20 of the target" {
  (x, verdict) = each((312, Standing.won), (313, Standing.missed))
  var journey = stalked_for_bulls_eye(each(true, false))
  take_thump(edit journey, Spot { x, y: 216 }, ring)
  expect (journey.volley.marks[0].x, journey.volley.marks[0].y) == (x, 216)
  expect journey.outcome.cost == 0 and journey.standing == verdict
}

test "a graze spoils a bull's-eye, even if she has no poise left to lose" {
  var journey = stalked_for_bulls_eye(each(true, false))
  take_thump(edit journey, Spot { x: 300, y: 200 }, _ => Spot { x: 380, y: 200 })
  expect (journey.volley.marks[0].x, journey.volley.marks[0].y) == (300, 200)
  expect journey.outcome == :grazed and journey.standing == :missed
}

// She makes for any gold once she's noticed it, and otherwise dodges to the ring. For the
// obliterator, she lures the office's own marks to where the journey's first mark fell.
fn collect(journey: Game) -> Spot {
  if noticed_goal(journey, wants_gold: true) is some(goal) { return goal }
  is_wasting_ink = journey.wanted() == :obliterator
    and (journey.phase, journey.standing) is (:stalking, :open)
    and not journey.is_clerk_here()
  if is_wasting_ink and journey.letter.postmarks.first() is some(first) {
    return Spot.nearest(first.mark.x, first.mark.y)
  }

  journey.head
}

// Plays a journey, and returns how each office's commission stood when the letter left it.
fn play_commissions(seed: Int, steer: fn(Game) -> Spot) -> (Game, List<(Kind, Standing)>) {
  var journey = Game(seed), ends = List<(Kind, Standing)>()
  while journey.phase != :delivered {
    latest = (journey.wanted(), copy journey.standing)
    journey.tick(steer(journey))
    if journey.visits.size > ends.size { ends.push(latest) }
  }

  (journey, ends)
}

test "a player who goes for the commissions wins nearly all of them, and is paid for each" {
  set_time_limit(120s)

  var ends = List<(Kind, Standing)>(), offers = List<Int>()
  for seed in 0..20 {
    (journey, its_ends) = play_commissions(seed, collect)
    worth = appraisal.appraise(journey.face, journey.visits)
    expect journey.face.mood() == :radiant
    expect journey.visits.map(visit => visit.has_seal()) == its_ends.map(it => it.1 == :won)
    expect worth.for_commissions() == 200 * its_ends.count(it => it.1 == :won)
    ends.append(its_ends)
    offers.push(worth.total())
  }

  gold = ends.filter(it => it.0 != :obliterator)
  expect gold.size == 100 and gold.all(it => it.1 is :won | :withdrawn)
  expect gold.count(it => it.1 == :withdrawn) <= 10
  expect ends.count(it => it == (:obliterator, :won)) >= 18
  expect offers.sorted()[9] >= 2600
}

test "a player who only follows the ring wins hardly any, and meets them in many orders" {
  set_time_limit(120s)

  journeys = List.filled_by(20, seed => play(seed, it => it.head))
  expect journeys.sum(it => it.visits.count(visit => visit.has_seal())) <= 6
  expect Set.of(journeys.map(it => it.commissions)).size >= 10
}

test "if she ignores the gold, the marks fall just the same whatever the commissions are" {
  seed = each(1, 2, 3)
  letters = [Kind.bulls_eye, Kind.pose, Kind.obliterator].map(kind => {
    var journey = Game(seed)
    journey.commissions = List.filled(6, kind)
    while journey.phase != :delivered { journey.tick(ring(journey)) }
    (journey.letter.postmarks, journey.visits.map(visit => visit.clerk_tries))
  })

  expect letters[0] == letters[1] and letters[1] == letters[2]
}

// These figures are from before the island had a calendar. The crossing to it then took four days
// in the last two journeys, which now makes them a day longer.
test "Sulk Time changes neither where the marks fall nor what the collector offers" {
  (seed, days, sums, offer) = each(
    (1, 28, (5652, 7000, 3), 2840),
    (3, 32 + 1, (7006, 7716, 107), 2920),
    (6, 32 + 1, (6860, 6533, -62), 2880),
  )

  journey = play_commissions(seed, collect).0
  landed = journey.letter.postmarks.map(it => it.mark)
  expect (landed.sum(it => Int(it.x)), landed.sum(it => Int(it.y)), landed.sum(it => Int(it.tilt)))
    == sums
  expect appraisal.appraise(journey.face, journey.visits).total() == offer
  expect journey.letter.day == days
}

// The first office's date circle is stalking her, and this target is showing.
pub fn with_target(head: Spot, target: Spot) -> Game {
  Game {
    ..Game(0),
    head,
    phase: :stalking,
    ticks_left: stalking_ticks,
    commissions: [:bulls_eye, :obliterator, :pose, :pose, :pose, :bulls_eye],
    standing: :target(target),
  }
}

// The first office's marks are `ticks_left` from landing, and this wreath is showing.
pub fn with_wreath(head: Spot, wreath: Spot, ring: Spot, falling: [Mark], ticks_left: Int) -> Game {
  Game {
    ..Game(0),
    head,
    phase: :falling,
    ticks_left,
    volley: Volley { marks: falling, ring, warning: route.longest_warning },
    commissions: [:pose, :obliterator, :pose, :pose, :bulls_eye, :bulls_eye],
    standing: :wreath(wreath),
  }
}

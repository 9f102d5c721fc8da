import ./frame { sitting }

const corner = Spot { x: frame.leftmost, y: frame.highest }

// Date circles are everywhere but in the top left corner.
fn flood() -> List<Postmark> {
  circles = candidates.map(spot => Mark { die: :date_circle, x: spot.x, y: spot.y })
  circles
    .filter(mark => mark.leaves_room_at(corner))
    .map(mark => Postmark { mark, office: 0, day: 0 })
}

test "on a clean stamp, the first mark is aimed right at her" (head: Spot, die: Die, seed: u16) {
  var rng = random.new(seed)
  volley = plan(
    Intent { dies: [die, :cork], aim_point: head, warning: 90, reserve: 112 },
    head,
    [],
    head,
    edit rng,
  )
  expect volley.marks.map(mark => mark.die) == [die, :cork]
  expect (volley.marks[0].x, volley.marks[0].y) == (head.x, head.y)
  expect volley.warning == 90
}

test "when the only room is far away, the outline waits for her" {
  var rng = random.new(1)
  intent = Intent { dies: [:cork], aim_point: sitting, warning: 40, reserve: 4 }
  volley = plan(intent, sitting, flood(), corner, edit rng)
  expect volley.ring == corner

  // She has 198 to go at 3 a tick, after 18 ticks to react.
  expect volley.warning == 84
}

test "a mark gives way when she's in the last clean spot" {
  var rng = random.new(1)
  intent = Intent { dies: [each(Die.all)], aim_point: corner, warning: 40, reserve: 4 }
  volley = plan(intent, corner, flood(), corner, edit rng)
  expect volley.ring == corner and not volley.marks[0].touches(corner)
}

test "a mark that's aimed at old ink falls there, since that takes none of her room" {
  var rng = random.new(1)
  intent = Intent { dies: [each(Die.all), :cork], aim_point: sitting, warning: 40, reserve: 4 }
  volley = plan(intent, sitting, flood(), corner, edit rng)
  expect (volley.marks[0].x, volley.marks[0].y) == (230, 290)
}

// The only room is two spots side by side, at the top of the frame.
fn flood_but_for_two() -> List<Postmark> {
  beside = Spot { x: corner.x + 14, y: corner.y }
  flood().filter(it => it.mark.leaves_room_at(beside))
}

test "with two spots left, the first mark drives her from one to the other, and the rest give way" {
  var rng = random.new(each(1, 2, 3))
  head = Spot { x: corner.x + 14, y: corner.y }
  intent = Intent { dies: [each(Die.all), :cork, :cork], aim_point: head, warning: 40, reserve: 4 }
  volley = plan(intent, head, flood_but_for_two(), head, edit rng)
  expect volley.marks[0].touches(head) and volley.ring != head
  expect volley.marks.all(mark => mark.leaves_room_at(volley.ring))
}

test "the first mark is centered just if that leaves the reserve" {
  // At the frame, a cork takes the 54 spots that are within 79 of its middle, out of 700.
  head = Spot { x: 62, y: 288 }
  (reserve, is_centered) = each((646, true), (647, false))
  var rng = random.new(1)
  intent = Intent { dies: [:cork], aim_point: head, warning: 40, reserve }
  first = plan(intent, head, [], head, edit rng).marks[0]
  expect ((first.x, first.y) == (62, 288)) == is_centered and first.touches(head)
}

fn could_threaten(mark: Mark, head: Spot, ink: [Postmark]) -> Bool {
  room = candidates.filter(spot => has_room_at(ink, spot))
  for y in max(0, head.y - 150)..=min(560, head.y + 150) {
    for x in max(0, head.x - 150)..=min(460, head.x + 150) {
      moved = Mark { ..mark, x, y }
      if moved.touches(head) and room.any(spot => moved.leaves_room_at(spot)) { return true }
    }
  }

  false
}

// A journey hardly ever runs out of room. So this keeps no reserve, and goes on for longer.
test "when her room runs out, the clerk misses only if he must, and then inks bare paper" {
  set_time_limit(120s)

  var rng = random.new(each(0..10)), ink = List<Postmark>(), head = sitting, misses = 0
  while misses < 3 {
    intent = Intent { dies: [:obliterator], aim_point: head, warning: 40, reserve: 1 }
    volley = plan(intent, head, ink, head, edit rng)
    (mark, before) = (volley.marks[0], envelope.percent_inked(ink))
    is_miss = not mark.touches(head)
    if is_miss { expect not could_threaten(mark, head, ink) }
    ink.push(Postmark { mark, office: 0, day: 0 })
    if is_miss {
      misses += 1
      expect envelope.percent_inked(ink) - before >= 1
    }

    head = volley.ring
  }
}

test "a flanking mark that would take her last spot goes to bare paper" {
  room = [Spot { x: 230, y: 288 }]
  ink = [Mark { die: :date_circle, x: 60, y: 60 }]
  beside = Mark { die: :hand_stamp, x: 280, y: 288 }
  moved = place_flank(beside, 4, ink, room)
  expect moved.leaves_room_at(room[0])

  // The two marks' areas are 9,161 and 6,843, which together is 6.2% of the stamp.
  expect envelope.percent_inked([ink[0], moved].map(mark => Postmark { mark, office: 0, day: 0 }))
    == 6
  expect place_flank(moved, 4, [], room) == moved
}

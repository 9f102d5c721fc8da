import ./frame { sitting }

const corner = Spot { x: frame.leftmost, y: frame.highest }

// Date circles are everywhere but in the top left corner.
fn flood() -> List<Postmark> {
  circles = candidates.map(spot => Mark { die: :date_circle, x: spot.x, y: spot.y })
  circles
    .filter(mark => mark.leaves_room_at(corner))
    .map(mark => Postmark { mark, office: 0, day: 0 })
}

test "on a clean stamp, the first mark is aimed right at her" (head: Spot, die: Die, seed: u16) {
  var rng = random.new(seed)
  volley = plan(Intent { dies: [die, :cork], target: head, warning: 90 }, head, [], head, edit rng)
  expect volley.marks.map(mark => mark.die) == [die, :cork]
  expect (volley.marks[0].x, volley.marks[0].y) == (head.x, head.y)
  expect volley.warning == 90
}

test "when the only room is far away, the outline waits for her" {
  var rng = random.new(1)
  intent = Intent { dies: [:cork], target: sitting, warning: 40 }
  volley = plan(intent, sitting, flood(), corner, edit rng)
  expect volley.refuge == corner

  // She has 198 to go at 3 a tick, after 18 ticks to react.
  expect volley.warning == 84
}

test "a mark gives way when she's in the last clean spot" {
  var rng = random.new(1)
  intent = Intent { dies: [each(Die.all)], target: corner, warning: 40 }
  volley = plan(intent, corner, flood(), corner, edit rng)
  expect volley.refuge == corner and not volley.marks[0].touches(corner)
}

test "a mark that's aimed at old ink falls there, since that takes none of her room" {
  var rng = random.new(1)
  intent = Intent { dies: [each(Die.all), :cork], target: sitting, warning: 40 }
  volley = plan(intent, sitting, flood(), corner, edit rng)
  expect (volley.marks[0].x, volley.marks[0].y) == (230, 290)
}

test "a mark gives way no further than it has to" {
  moved = nudge(Mark { die: :date_circle, x: 240, y: 290 }, sitting)
  expect (moved.x, moved.y) == (331, 290)
}

test "every order that the rule allows is drawn, and no other" {
  var rng = random.new(1), orders = Set<List<Kind>>()
  for _ in 0..2000 {
    order = draw_order(edit rng)
    expect order[..3].has(:obliterator)
    expect Kind.all.map(kind => order.count(it => it == kind)) is [2, 3, 1] | [3, 2, 1]
    orders.add(order)
  }

  // The obliterator has 3 places, and the rest can go in 10 ways for each of the two mixes.
  expect orders.size == 60
}

test "a wreath goes only on room that the outlines leave, at least 80 from the ring" {
  volley = Volley {
    marks: [Mark { die: :cork, x: 300, y: 400 }],
    ring: Spot { x: 100, y: 100 },
    warning: 50,
  }

  ink = [Postmark { mark: Mark { die: :cork, x: 300, y: 200 }, office: 0, day: 0 }]
  (x, y) = each((147, 164), (379, 400), (379, 200))
  expect not is_fair_wreath(Spot { x, y }, volley, ink)
  expect is_fair_wreath(Spot { x: x + 1, y }, volley, ink)
}

test "a pose is withdrawn only if there's no fair place, even between the grid's spots" {
  var rng = random.new(1)
  (ring, sliver) = (Spot { x: 62, y: 92 }, Spot { x: 237, y: 295 })
  volley = Volley { marks: [], ring, warning: 50 }
  circles = aim.candidates.map(spot => Mark { die: :date_circle, x: spot.x, y: spot.y })
  flood = circles
    .filter(mark => mark.leaves_room_at(ring))
    .map(mark => Postmark { mark, office: 0, day: 0 })
  expect place_wreath(volley, flood, edit rng) == :withdrawn

  ink = flood.filter(it => it.mark.leaves_room_at(sliver))
  :wreath(spot) = place_wreath(volley, ink, edit rng) else panic("it's withdrawn")
  expect frame.gap(spot, sliver) <= 3 and not aim.candidates.has(spot)
}

test "a target allows for the keys' 3 units, when a date circle would take her last spot" {
  // A date circle takes the room that's within 100 of its middle.
  prospect = Prospect { room: [Spot { x: 100, y: 300 }], reserve: 4, tilt: 0 }
  expect not prospect.is_centered_near(Spot { x: 203, y: 300 })
  expect prospect.is_centered_near(Spot { x: 204, y: 300 })
}

// Date circles cover the stamp's top half.
fn inked_above() -> List<Postmark> {
  aim.candidates
    .filter(spot => spot.y <= 232 and spot.x % 4 == 0 and spot.y % 4 == 0)
    .map(spot => Postmark {
      mark: Mark { die: :date_circle, x: spot.x, y: spot.y },
      office: 0,
      day: 0,
    })
}

test "targets go to many places on bare paper, at least 100 from her" {
  var rng = random.new(1), places = Set<Spot>()
  head = Spot { x: 230, y: 400 }
  prospect = Prospect { room: aim.candidates, reserve: 4, tilt: 0 }
  for _ in 0..30 {
    :target(spot) =
      place_target(head, inked_above(), prospect, edit rng) else panic("it's withdrawn")
    expect spot.y > 310 and F64(spot.x - 230).hypot(F64(spot.y - 400)) >= 100.0
    places.add(spot)
  }

  expect places.size >= 20
}

test "a target goes on ink if the bare paper is all needed for her room" {
  var rng = random.new(1)
  ink = inked_above()
  prospect = Prospect { room: aim.clean_spots(ink, frame.sitting), reserve: 1000, tilt: 0 }
  :target(spot) = place_target(frame.sitting, ink, prospect, edit rng) else panic("it's withdrawn")
  expect spot.y < 250
}

test "a bull's-eye is withdrawn if the date circle would be off center everywhere" {
  var rng = random.new(1)
  prospect = Prospect { room: aim.candidates, reserve: 1000, tilt: 0 }
  expect place_target(frame.sitting, [], prospect, edit rng) == :withdrawn
}

import ./marks { Mark }

test "every order that the rule allows is drawn, and no other" {
  var rng = random.new(1), orders = Set<List<Kind>>()
  for _ in 0..2000 {
    order = draw_order(edit rng)
    expect order[..3].has(:obliterator)
    expect Kind.all.map(kind => order.count(it => it == kind)) is [2, 3, 1] | [3, 2, 1]
    orders.add(order)
  }

  // The obliterator has 3 places, and the rest can go in 10 ways for each of the two mixes.
  expect orders.size == 60
}

test "a wreath goes only on room that the outlines leave, at least 80 from the ring" {
  volley = Volley {
    marks: [Mark { die: :cork, x: 300, y: 400 }],
    refuge: Spot { x: 100, y: 100 },
    warning: 50,
  }

  (near_ring, outlined) = (Spot { x: 147, y: 164 }, Spot { x: 379, y: 400 })
  fair = each(Spot { x: 148, y: 164 }, Spot { x: 380, y: 400 })
  var rng = random.new(1)
  expect place_wreath(volley, [near_ring, outlined], edit rng) == :withdrawn
  expect place_wreath(volley, [near_ring, fair, outlined], edit rng) == :wreath(fair)
}

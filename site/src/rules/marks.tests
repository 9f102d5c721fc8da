test "a date circle touches her when their rims meet" {
  circle = Mark { die: :date_circle, x: 200, y: 200 }
  expect circle.touches(Spot { x: 292, y: 200 })
  expect not circle.touches(Spot { x: 293, y: 200 })
  expect circle.touches(Spot { x: 265, y: 265 })
  expect not circle.touches(Spot { x: 266, y: 266 })
}

test "room for her head includes a margin" {
  circle = Mark { die: :date_circle, x: 200, y: 200 }
  expect not circle.leaves_room_at(Spot { x: 300, y: 200 })
  expect circle.leaves_room_at(Spot { x: 301, y: 200 })
}

test "a tilt turns a mark clockwise, as SVG does" {
  waves = Mark { die: :wavy_lines, x: 200, y: 200, tilt: 30 }
  expect waves.covers(270, 240) and waves.covers(130, 160)
  expect not waves.covers(270, 160) and not waves.covers(285, 200)
}

test "the quick test for distant points cuts nothing off a mark" {
  mark = Mark { die: each(Die.all), x: 0, y: 0, tilt: i8(each(-18..=18) * 5) }
  for along in -longest_reach..=longest_reach {
    expect mark.distance_to(along, longest_reach) > 0.0
    expect mark.distance_to(longest_reach, along) > 0.0
  }
}

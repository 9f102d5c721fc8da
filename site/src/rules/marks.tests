test "a date circle touches her when their rims meet" {
  circle = Mark { die: :date_circle, x: 200, y: 200 }
  expect circle.touches(Spot { x: 292, y: 200 })
  expect not circle.touches(Spot { x: 293, y: 200 })
  expect circle.touches(Spot { x: 265, y: 265 })
  expect not circle.touches(Spot { x: 266, y: 266 })
}

test "room for her head includes a margin" {
  circle = Mark { die: :date_circle, x: 200, y: 200 }
  expect not circle.leaves_room_at(Spot { x: 300, y: 200 })
  expect circle.leaves_room_at(Spot { x: 301, y: 200 })
}

test "a tilt turns a mark clockwise, as SVG does" {
  waves = Mark { die: :wavy_lines, x: 200, y: 200, tilt: 30 }
  expect waves.covers(270, 240) and waves.covers(130, 160)
  expect not waves.covers(270, 160) and not waves.covers(285, 200)
}

test "the quick test for distant points cuts nothing off a mark" {
  mark = Mark { die: each(Die.all), x: 0, y: 0, tilt: i8(each(-18..=18) * 5) }
  for along in -longest_reach..=longest_reach {
    expect mark.distance_to(along, longest_reach) > 0.0
    expect mark.distance_to(longest_reach, along) > 0.0
  }
}

// This finishes the proof that the keys save her, since the prover can't follow sines and cosines.
// It tries every die, every tilt that's used, and every place where the mark could touch her.
test "no mark touches her within the leeway of a spot where it leaves room" {
  set_time_limit(120s)

  mark = Mark { die: each(Die.all), x: 230, y: 290, tilt: i8(each(-steepest_tilt..=steepest_tilt)) }
  has_room = List.filled_by(
    frame.stamp_height,
    y => List.filled_by(frame.stamp_width, x => mark.leaves_room_at(Spot.nearest(x, y))),
  )
  var too_near = List<Spot>()
  for y in frame.highest..=frame.lowest {
    for x in frame.leftmost..=frame.rightmost {
      if not mark.touches(Spot { x, y }) { continue }
      rows = has_room[y - leeway..y + leeway + 1]
      if rows.any(row => row[x - leeway..x + leeway + 1].has(true)) { too_near.push(Spot { x, y }) }
    }
  }

  expect too_near.first() is none
}

test "a date circle touches her when their rims meet" {
  circle = Mark { die: :date_circle, x: 200, y: 200 }
  expect circle.touches(Spot { x: 292, y: 200 })
  expect not circle.touches(Spot { x: 293, y: 200 })
  expect circle.touches(Spot { x: 265, y: 265 })
  expect not circle.touches(Spot { x: 266, y: 266 })
}

test "room for her head includes a margin" {
  circle = Mark { die: :date_circle, x: 200, y: 200 }
  expect not circle.leaves_room_at(Spot { x: 300, y: 200 })
  expect circle.leaves_room_at(Spot { x: 301, y: 200 })
}

test "a tilt turns a mark clockwise, as SVG does" {
  waves = Mark { die: :wavy_lines, x: 200, y: 200, tilt: 30 }
  expect waves.covers(270, 240) and waves.covers(130, 160)
  expect not waves.covers(270, 160) and not waves.covers(285, 200)
}

test "the quick test for distant points cuts nothing off a mark" {
  mark = Mark { die: each(Die.all), x: 0, y: 0, tilt: i8(each(-18..=18) * 5) }
  for along in -longest_reach..=longest_reach {
    expect mark.distance_to(along, longest_reach) > 0.0
    expect mark.distance_to(longest_reach, along) > 0.0
  }
}

// A rounded rectangle is the ground that a disc sweeps, as its middle visits these points.
fn disc_middles(mark: Mark) -> List<(F64, F64)> {
  (across, down) =
    (Int(mark.die.half_width - mark.die.corner), Int(mark.die.half_height - mark.die.corner))
  var middles = List<(F64, F64)>()
  for x in -across..=across {
    for y in -down..=down {
      (length, bearing) = (F64(x).hypot(F64(y)), F64(y).atan2(F64(x)) + F64(mark.tilt).to_radians())
      middles.push((F64(mark.x) + length * bearing.cos(), F64(mark.y) + length * bearing.sin()))
    }
  }

  middles
}

test "every die covers and touches what a slow model of its shape does" {
  mark = Mark { die: each(Die.all), x: 230, y: 290, tilt: i8(each(-32, -7, 0, 19)) }
  middles = disc_middles(mark)
  for y in 150..430 by 9 {
    for x in 90..370 by 9 {
      squares = middles.map(it => (it.0 - F64(x)).powi(2) + (it.1 - F64(y)).powi(2))
      distance = (squares.min() else panic("there's no disc")).sqrt() - F64(mark.die.corner)

      // The discs are a unit apart, so the model's edge is very slightly scalloped.
      expect mark.covers(x, y) == (distance <= 0.0) or distance.abs() < 0.03
      expect mark.touches(Spot { x, y }) == (distance <= 38.0) or (distance - 38.0).abs() < 0.03
    }
  }
}

// This finishes the proof that the keys save her, since the prover can't follow sines and cosines.
// It tries every die, every tilt that's used, and every place where the mark could touch her.
test "no mark touches her within the leeway of a spot where it leaves room" {
  set_time_limit(120s)

  mark = Mark { die: each(Die.all), x: 230, y: 290, tilt: i8(each(-steepest_tilt..=steepest_tilt)) }
  has_room = List.filled_by(
    frame.stamp_height,
    y => List.filled_by(frame.stamp_width, x => mark.leaves_room_at(Spot.nearest(x, y))),
  )
  var too_near = List<Spot>()
  for y in frame.highest..=frame.lowest {
    for x in frame.leftmost..=frame.rightmost {
      if not mark.touches(Spot { x, y }) { continue }
      rows = has_room[y - leeway..y + leeway + 1]
      if rows.any(row => row[x - leeway..x + leeway + 1].has(true)) { too_near.push(Spot { x, y }) }
    }
  }

  expect too_near.first() is none
}

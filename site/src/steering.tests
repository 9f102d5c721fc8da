import ./rules/frame { sitting }

fn holding(codes: [Str]) -> Steering {
  var controls = Steering()
  for code in codes { controls.press(code) }
  controls
}

test "a key is gentle at first, and its repeats don't start that again" {
  var controls = holding(["ArrowUp"])
  for _ in 0..4 {
    expect controls.next_target(sitting) == Spot { x: 230, y: 287 }
  }

  controls.press("ArrowUp")
  expect controls.next_target(sitting) == Spot { x: 230, y: 190 }
  controls.release("ArrowUp")
  expect controls.next_target(sitting) == sitting
}

test "opposite keys cancel, and two for the same way are no faster than one" {
  var controls = holding(["ArrowUp", "KeyS", "ArrowLeft", "KeyA"])
  expect controls.next_target(sitting) == Spot { x: 227, y: 290 }
}

test "a mouse that's jogged while a key is held doesn't pull her away afterward" {
  var controls = holding(["KeyD"])
  controls.point_at(0.0, 0.0)
  controls.release("KeyD")
  expect controls.next_target(sitting) == sitting
}

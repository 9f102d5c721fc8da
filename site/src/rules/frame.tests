expect Spot.nearest(-500, 9000) == Spot { x: 62, y: 470 }

test "she slides straight at her destination, and more slowly through ink" {
  expect slide(sitting, Spot { x: 330, y: 290 }, false) == Spot { x: 237, y: 290 }
  expect slide(sitting, Spot { x: 330, y: 290 }, true) == Spot { x: 234, y: 290 }
  expect slide(sitting, Spot { x: 130, y: 190 }, false) == Spot { x: 225, y: 285 }
  expect slide(sitting, Spot { x: 232, y: 291 }, true) == Spot { x: 232, y: 291 }
}

test "she arrives in the time that's allowed, whatever she wades through" (
  from: Spot,
  to: Spot,
  clean_ticks: List<u8>,
) {
  var head = from
  for tick in 0..ticks_to_reach(from, to) { head = slide(head, to, not clean_ticks.has(u8(tick))) }
  expect head == to
}

import ./frame { sitting }
import ./marks { Mark }

// A date circle's rim meets her face when their middles are 92 apart.
fn circle(distance: u8) -> Postmark {
  Postmark {
    mark: Mark { die: :date_circle, x: sitting.x + distance, y: sitting.y },
    office: 0,
    day: 0,
  }
}

test "the outcome depends on how near the mark lands" {
  (distance, outcome, poise) = each(
    (54, Outcome.struck, 80),
    (55, Outcome.grazed, 90),
    (92, Outcome.grazed, 90),
    (93, Outcome.close_shave, 100),
    (106, Outcome.close_shave, 100),
    (107, Outcome.dodged, 100),
  )

  var face = Face()
  expect face.endure(sitting, [circle(u8(distance))], []) == outcome
  expect face.poise == poise
  expect face.close_shaves == (if outcome == :close_shave { 1 } else { 0 })
}

test "old ink splashes her only if she's touching it" {
  var face = Face()
  expect face.endure(sitting, [circle(200)], [circle(93)]) == :dodged
  expect face.endure(sitting, [circle(100)], [circle(92)]) == :splashed
  expect (face.poise, face.splashes.size, face.stains.size, face.close_shaves) == (95, 1, 0, 0)
}

test "two marks at once leave two stains, and cost her once" {
  var face = Face()
  expect face.endure(sitting, [circle(80), circle(0)], []) == :struck
  expect (face.poise, face.stains.size) == (80, 2)
}

test "her mood sinks with each blow, and her poise stops at nothing" {
  var face = Face(), moods: List<Mood> = [Face().mood()]
  for _ in 0..6 {
    _ = face.endure(sitting, [circle(0)], [])
    moods.push(face.mood())
  }

  expect moods == [:radiant, :haughty, :miffed, :furious, :furious, :inconsolable, :inconsolable]
  expect face.poise == 0
}

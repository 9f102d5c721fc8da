fn marked(list: [Mark]) -> List<Postmark> { list.map(mark => Postmark { mark, office: 0, day: 0 }) }

fn circle(x: marks.Coordinate, y: marks.Coordinate) -> Mark { Mark { die: :date_circle, x, y } }

// A date circle's area is 9,161 and the stamp's is 257,600, so each circle is 3.56% of it.
test "ink is measured by the area that it covers" {
  expect percent_inked([]) == 0
  expect percent_inked(marked([circle(100, 100)])) == 3
  expect percent_inked(marked([circle(60, 60), circle(400, 60), circle(400, 500)])) == 10
}

test "ink on ink counts once" {
  expect percent_inked(marked([circle(100, 100), circle(100, 100), circle(101, 100)])) == 3
}

test "ink that falls off the stamp doesn't count" {
  expect percent_inked(marked([circle(0, 200), circle(460, 200), circle(200, 560)])) == 5
  expect percent_inked(marked([circle(-60, 200), circle(200, 620)])) == 0
}

test "each postmark has the office and the day on which it was made" {
  var letter = Envelope()
  letter.press([circle(1, 1)])
  letter.press([circle(2, 2)])
  letter.forward(4)
  expect not letter.is_marked_here()
  letter.press([circle(3, 3)])
  letter.forward(3)
  letter.press([circle(4, 4)])
  expect letter.postmarks.map(it => (it.office, it.day)) == [(0, 0), (0, 0), (1, 4), (2, 7)]
}

// The dates of a letter that's at Mirage Wells on day 15, and whose last two crossings are drawn
// so.
fn last_three_dates(to_island: u8, onward: u8) -> List<Int> {
  var letter = Envelope()
  letter.press([circle(1, 1)])
  for days in [4, 2, 9, to_island, onward] {
    letter.forward(days)
    letter.press([circle(1, 1)])
  }

  letter.postmarks[3..].map(it => it.calendar.date_of(it.day))
}

test "the island's date is five days behind, and Far Utterly's follows from the real day" {
  expect last_three_dates(8, 3) == [15, 18, 26]
  expect last_three_dates(6, 2) == [15, 16, 23]
  expect last_three_dates(11, 11) == [15, 21, 37]
}

test "a crossing to the island takes at least five days, so that its date doesn't go backward" {
  expect last_three_dates(each(2, 3, 4, 5), 2) == [15, 15, 22]
}

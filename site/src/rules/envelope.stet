// The envelope keeps every mark that lands, and measures how much of the stamp they cover.
import json { Json }
import ./calendar { Calendar }
import ./frame { Spot }
import ./marks { Mark }
import ./route { Office }

pub data Postmark {
  mark: Mark,
  office: Office,
  // This is how many days had really passed since the letter was posted.
  day: Int,
  // On an envelope that was kept before Sulk Time, even the island has the mainland's.
  calendar: Calendar = :mainland,
}

pub Postmark is Json

pub spec fn Postmark.date(self) -> Int { @calendar.due_date(@day) }

// A postmark is never older than the one before it, and comes from the same office or the next.
spec fn may_follow(earlier: Postmark, later: Postmark) -> Bool {
  earlier.day <= later.day and earlier.office <= later.office <= earlier.office + 1
}

pub type Envelope {
  pub readonly postmarks: List<Postmark> = [],
  pub readonly office: Office = 0,
  pub readonly day: Int = 0,
}
  claim every i in 1..@postmarks.size { may_follow(@postmarks[i - 1], @postmarks[i]) }
  claim if @postmarks.is_empty() { @office == 0 } else { @postmarks[0].office == 0 }
  claim if @postmarks.last() is some(last) {
    last.day <= @day and last.office <= @office <= last.office + 1
  }
  claim 0 <= @day <= u8.max_value() * @office

pub Envelope is Json

pub fn Envelope.new() -> Envelope { Envelope {} }

pub fn Envelope.calendar(self) -> Calendar { route.calendar_at(@office) }

// Adds marks, in the name of the office where the letter is now.
pub fn Envelope.press(edit self, fresh: [Mark]) {
  claim @postmarks
    == old @postmarks
      + fresh.map(mark => Postmark { mark, office: @office, day: @day, calendar: @calendar() })
  claim @office == old @office and @day == old @day

  @postmarks.append(fresh.map(mark => Postmark {
    mark,
    office: @office,
    day: @day,
    calendar: @calendar(),
  }))
}

pub fn Envelope.is_marked_here(self) -> Bool { @postmarks.last()?.office == @office }

// A letter that reached the island in under five days would be dated before its last postmark. So
// it takes at least as long as the next office's calendar is behind.
pub fn Envelope.forward(edit self, days_on_the_way: u8) {
  proved require @office < route.last_office and @is_marked_here()
  claim @postmarks == old @postmarks and @office == old @office + 1
  claim @day - old @day
    == if @office == route.island { max(5, days_on_the_way) } else { days_on_the_way }

  @office += 1
  @day += max(days_on_the_way, @calendar().days_behind)
}

pub fn has_room_at(postmarks: [Postmark], spot: Spot) -> Bool {
  postmarks.all(postmark => postmark.mark.leaves_room_at(spot))
}

pub fn is_in_ink(postmarks: [Postmark], head: Spot) -> Bool {
  postmarks.any(postmark => postmark.mark.touches(head))
}

const cell = 5
const columns = frame.stamp_width / cell
const rows = frame.stamp_height / cell

// The percentage of the stamp that's under ink, rounded down. It's measured at the middle of each
// cell of a fine grid, so ink on ink counts once, and ink that's off the stamp doesn't count.
pub fn percent_inked(postmarks: [Postmark]) -> Int {
  var inked = 0
  for row in 0..rows {
    for column in 0..columns {
      (x, y) = (column * cell + cell / 2, row * cell + cell / 2)
      if postmarks.any(postmark => postmark.mark.covers(x, y)) { inked += 1 }
    }
  }

  inked * 100 / (rows * columns)
}

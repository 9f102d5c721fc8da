// The calendars by which the offices date a letter.

// The Isle of Sulk once stopped its calendar in a huff, and has never put it right.
pub table Calendar | days_behind: u8 {
  mainland         | 0
  sulk_time        | 5
}

// `day` is how many days have really passed since the letter was posted. The result is the date
// that this calendar gives it, counted from the date of posting.
pub spec fn Calendar.due_date(self, day: Int) -> Int {
  if self == :sulk_time { day - 5 } else { day }
}

pub fn Calendar.date_of(self, day: Int) -> Int {
  claim result == @due_date(day)

  day - @days_behind
}

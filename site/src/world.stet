// The invented world: what each office on the route is called, and what's said and printed there.
import time
import zone
import ./rules/calendar { Calendar }
import ./rules/route { Office }

pub table Place | title: Str     | ink: Literal | slogan: Str {
  great_ormolu  | "Great Ormolu" | "#2b2530"    | "DO NOT BEND"
  port_drizzle  | "Port Drizzle" | "#1d4f9c"    | "ARRIVED DAMP"
  upper_yodel   | "Upper Yodel"  | "#1d6b45"    | "SENT BY GOAT"
  mirage_wells  | "Mirage Wells" | "#94480f"    | "NO SUCH PLACE"
  isle_of_sulk  | "Isle of Sulk" | "#5f2f9b"    | "NOT SPEAKING"
  far_utterly   | "Far Utterly"  | "#0d6370"    | "LAST POST"
}

pub fn place(office: Office) -> Place { Place.all[office] }

const posted_on = time.Date { year: 1887, month: 3, day: 28 }

pub fn date(day: Int, calendar: Calendar, pattern: Str = "%-d %B %Y") -> Text {
  then = posted_on.plus_days(calendar.date_of(day)) else panic("the journey outlasted the calendar")
  zone.format(pattern, then.start_of_day())
}

// This follows the date on a date circle, and in the address.
pub table suffix(calendar: Calendar) -> Str {
  :mainland  => ""
  :sulk_time => " S.T."
}

expect place(route.island) == :isle_of_sulk
expect Place.all.size == route.last_office + 1
expect date(0, :mainland) == "28 March 1887"
expect date(4, :mainland) == "1 April 1887"
expect date(35, :mainland, pattern: "%-d %b") == "2 May"

test "each day's date is the one after the day before's" {
  months = [("Mar", 31), ("Apr", 30), ("May", 31), ("Jun", 30)]
  calendar = months.flat_map(((month, days)) => List.filled_by(days, i => "{i + 1} {month} 1887"))
  for day, expected in calendar[27..] {
    expect date(day, :mainland, pattern: "%-d %b %Y") == expected
    expect date(day + 5, :sulk_time, pattern: "%-d %b %Y") == expected
  }
}

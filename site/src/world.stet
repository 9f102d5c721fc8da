// The invented world: what each office on the route is called, and what's said and printed there.
import time
import zone
import ./rules/route { Office }

pub table Place | title: Str     | ink: Literal | slogan: Str {
  great_ormolu  | "Great Ormolu" | "#2b2530"    | "DO NOT BEND"
  port_drizzle  | "Port Drizzle" | "#1d4f9c"    | "ARRIVED DAMP"
  upper_yodel   | "Upper Yodel"  | "#1d6b45"    | "SENT BY GOAT"
  mirage_wells  | "Mirage Wells" | "#94480f"    | "NO SUCH PLACE"
  isle_of_sulk  | "Isle of Sulk" | "#5f2f9b"    | "NOT SPEAKING"
  far_utterly   | "Far Utterly"  | "#0d6370"    | "LAST POST"
}

pub fn place(office: Office) -> Place { Place.all[office] }

const posted_on = time.Date { year: 1887, month: 3, day: 28 }

pub fn date(day: Int, pattern: Str = "%-d %B %Y") -> Text {
  then = posted_on.plus_days(day) else panic("the journey outlasted the calendar")
  zone.format(pattern, then.start_of_day())
}

expect Place.all.size == route.last_office + 1
expect date(0) == "28 March 1887"
expect date(4) == "1 April 1887"
expect date(35, pattern: "%-d %b") == "2 May"

test "each day's date is the one after the day before's" {
  months = [("Mar", 31), ("Apr", 30), ("May", 31), ("Jun", 30)]
  calendar = months.flat_map(((month, days)) => List.filled_by(days, i => "{i + 1} {month} 1887"))
  for day, expected in calendar[27..] { expect date(day, pattern: "%-d %b %Y") == expected }
}

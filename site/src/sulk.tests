// The Isle of Sulk's calendar, wherever the page shows it. She never moves in these journeys, and
// each one's luck was picked for its days on the way.
import test_tabs { BoundingBox, BrowserTab, css, wait }
import ./kept { Kept, open_kept, save_picture }
import ./player { Luck, start_game, wait_for }
import ./windows { few_windows, is_inside }

with test_tabs

fn arrive_at(tab: BrowserTab, town: Str) {
  for _ in 0..180 {
    if tab.texts(css(".arrival b")) == [town] { return }
    wait(1s)
  }

  panic("the letter never arrived there")
}

// Each of these gives what's shown from Mirage Wells on.
fn listed(tab: BrowserTab) -> List<Text> { tab.texts(css("time"))[3..] }

fn circled(tab: BrowserTab, within: Str = ".ink") -> List<Text> {
  years = tab.texts(css("{within} .year"))
  dates = tab.texts(css("{within} .date"))
  List.filled_by(dates.size, i => "{dates[i]} / {years[i]}")[3..]
}

fn addressed(tab: BrowserTab) -> List<Text> { tab.texts(css(".forwarding text:nth-child(2)"))[3..] }

test "after 8 days from 12 April, the island says 15 April, and 3 days later it's 23 April"
    with Random = Luck { number: 325 } {
  set_time_limit(4m)

  tab = start_game()
  arrive_at(tab, "Isle of Sulk")
  expect tab.texts(css(".arrival > *"))[..2]
    == ["Isle of Sulk Sulk Time, five days behind", "15 April 1887 · 41% must be inked"]
  expect listed(tab) == ["12 Apr", "15 Apr"]

  arrive_at(tab, "Far Utterly")
  expect tab.texts(css(".arrival > *"))[..2] == ["Far Utterly", "23 April 1887 · 50% must be inked"]
  expect listed(tab) == ["12 Apr", "15 Apr", "23 Apr"]
  expect circled(tab) == ["12 APR / 1887", "15 APR / 1887 S.T."]

  // The date circles have struck her face, so the mirror shows them too.
  expect circled(tab, within: ".mirror") == ["12 APR / 1887", "15 APR / 1887 S.T."]

  wait(1m)
  picture = save_picture(tab)
  for lettering in [">15 APR<", ">1887 S.T.<", " 12 Apr<", " 15 Apr S.T.<", " 23 Apr<"] {
    expect picture.contains(lettering)
  }

  expect not picture.upper_ascii().contains("20 APR")
  for _ in 0..3 {
    expect tab.texts(css(".kicker")) == ["Delivered after 26 days"]
    expect circled(tab) == ["12 APR / 1887", "15 APR / 1887 S.T.", "23 APR / 1887"]
    expect circled(tab, within: "#cover .stains") == circled(tab)
    expect addressed(tab) == [
      "Only appeared to be here. 12 Apr",
      "Too cheerful. Deported. 15 Apr S.T.",
      "Found him. Nowhere left to go. 23 Apr",
    ]

    tab.reload()
    tab.click("See your last envelope")
    expect save_picture(tab) == picture
  }
}

test "the island is still in April when the mainland is in May" with Random = Luck { number: 977 } {
  set_time_limit(2m)

  tab = start_game()
  wait(3m)
  expect circled(tab) == ["24 APR / 1887", "28 APR / 1887 S.T.", "5 MAY / 1887"]
  expect tab.texts(css(".kicker")) == ["Delivered after 38 days"]
}

test "the island's date stays put however often the clerk comes back"
    with Random = Luck { number: 1186 } {
  set_time_limit(2m)

  tab = start_game()
  arrive_at(tab, "Isle of Sulk")
  expect tab.has_text(css(".arrival"), "1 May 1887 · 41%")
  for _ in 0..3 {
    wait_for(tab, ".stalker .arm")
    wait_for(tab, ".verdict")
    expect listed(tab) == ["25 Apr", "1 May"]
    expect circled(tab) == ["25 APR / 1887", "1 MAY / 1887 S.T."]
  }

  wait(1m)
  expect addressed(tab)[1] == "Too cheerful. Deported. 1 May S.T."
}

test "a crossing that's drawn as two days takes five, so the island doesn't say 9 April"
    with Random = Luck { number: 1606 } {
  set_time_limit(2m)

  tab = start_game()
  wait(3m)
  expect circled(tab) == ["12 APR / 1887", "12 APR / 1887 S.T.", "19 APR / 1887"]
  expect tab.texts(css(".kicker")) == ["Delivered after 22 days"]
}

test "an envelope from before Sulk Time opens with its old dates, however short its crossing was" {
  (day, date) = each((17, "14 Apr"), (10, "7 Apr"))
  tab = open_kept(Kept { days: [0, 3, 6, 8, day, 19], seals: [] })
  expect circled(tab) == ["5 APR / 1887", "{date.upper_ascii()} / 1887", "16 APR / 1887"]
  expect addressed(tab) == [
    "Only appeared to be here. 5 Apr",
    "Too cheerful. Deported. {date}",
    "Found him. Nowhere left to go. 16 Apr",
  ]

  expect tab.texts(css(".kicker")) == ["Delivered after 19 days"]
  expect not save_picture(tab).contains("S.T.")
}

test "the island's year touches no other lettering, and stays within the inner circle" {
  tab = open_kept(Kept { days: [0, 9, 18, 27, 38, 40], seals: [], has_sulk_time: true })
  expect circled(tab)[1] == "30 APR / 1887 S.T."
  for (width, height) in few_windows {
    tab.resize(width, height)
    year = tab.bounding_box(css(".print:nth-child(5) .year"))
    others = tab.bounding_boxes(css(".print:nth-child(5) text:not(.year)"))
    expect others.size == "ISLE OF SULK".size + 1 and not others.any(box => box.overlaps(year))

    // That circle is 64 across, and has 52 clear at the foot of the year.
    inner = tab.bounding_box(css(".print:nth-child(5) circle[r='32']"))
    expect year.width < inner.width * 52.0 / 65.5
  }
}

// How far down the stage the slip reaches in each window, in pixels. All of its words are on it.
fn measure_slip(tab: BrowserTab) -> List<F64> {
  few_windows.map(((width, height)) => {
    tab.resize(width, height)
    (slip, stage) = (tab.bounding_box(css(".arrival")), tab.bounding_box(css(".stage")))

    // A tilted corner of it may rise above the paper.
    expect is_inside(slip, BoundingBox { ..stage, y: 0.0, height: F64(height) })
    expect not tab.overflows_horizontally(css(".arrival, .arrival > *"))
    for words in tab.bounding_boxes(css(".arrival *")) { expect is_inside(words, slip) }

    slip.y + slip.height - stage.y
  })
}

test "the island's slip can be read in full, and reaches no farther than the others"
    with Random = Luck { number: 325 } {
  set_time_limit(4m)

  tab = start_game()
  tab.set_reduced_motion(true)
  usual = measure_slip(tab)
  arrive_at(tab, "Isle of Sulk")
  expect tab.texts(css(".arrival i, .wanted"))
    == ["Sulk Time, five days behind", "The collector’s commission: Bull’s-eye"]
  for i, reach in measure_slip(tab) { expect reach <= usual[i] }
}

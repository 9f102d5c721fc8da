import test_tabs { BoundingBox, BrowserTab, css, wait }
import ./player { is_in_window, is_inside, start_game, wait_for }

with test_tabs

test "the gauge shows the ink against the quota, and the clerk dozes once it's met" {
  tab = start_game()
  expect tab.texts(css(".gauge b, .gauge small")) == ["0%", "The clerk wants 8%."]
  expect tab.attribute(css(".clerk"), "data-temper") == "suspicious"
  player.spread_three_marks(tab)
  expect tab.texts(css(".enough b")) == ["9%"]
  expect tab.attribute(css(".gauge .level"), "style") == "width: 15%;"
  expect tab.attribute(css(".gauge .quota"), "style") == "left: 13%;"
  expect tab.attribute(css(".clerk"), "data-temper") == "dozing"
  wait(3s)
  expect tab.texts(css(".gauge b, .gauge small")) == ["9%", "The clerk wants 16%."]
  expect tab.count(css(".enough")) == 0
}

test "a direct hit shows in her mirror, and costs her 20" {
  tab = start_game()
  expect tab.texts(css(".mirror q, .poise b")) == ["At last, the public may admire me.", "100"]
  wait_for(tab, ".thump")
  expect tab.texts(css(".mirror q, .poise b")) == ["I have been cancelled!", "80"]
  expect tab.count(css(".mirror .stains .die-date_circle")) == 1
}

fn clerk_picture(tab: BrowserTab) -> Text? { tab.attribute(css(".clerk"), "data-temper") }

test "if she never moves she's queasy, and the clerk is irate just while he's there" {
  tab = start_game()
  wait_for(tab, ".thump")
  wait_for(tab, ".stalker")
  expect player.expression(tab, ".head") == "queasy" and clerk_picture(tab) == "suspicious"
  expect player.expression(tab, ".mirror") == "queasy"

  wait_for(tab, ".stalker .arm")
  expect clerk_picture(tab) == "irate"
  expect tab.texts(css(".mirror q")) == ["Unhand that stamp, you horrid little man!"]

  wait_for(tab, ".arrival")
  expect tab.texts(css(".arrival b")) == ["Port Drizzle"] and clerk_picture(tab) == "suspicious"
  expect tab.texts(css(".mirror q")) == ["This damp will be the death of my wig."]
}

test "the map and the itinerary follow the letter, and agree with its postmarks" {
  tab = start_game()
  expect tab.count(css(".traveled")) == 0 and tab.texts(css("time")) == ["28 Mar"]
  player.spread_three_marks(tab)
  wait(3s)
  wait_for(tab, ".thump")
  expect tab.texts(css(".itinerary .kicker")) == ["Office 2 of 6"]
  expect tab.has_text(css("[aria-current]"), "Port Drizzle") and tab.count(css(".traveled")) == 1
  expect tab.texts(css("time")).map(date => date.upper_ascii()) == tab.texts(css(".ink .date"))
}

test "the whole desk fits the window, so that nobody has to scroll while dodging" {
  set_time_limit(2m)

  (width, height) =
    each((1280, 720), (1366, 620), (1280, 560), (1024, 768), (390, 700), (820, 1100), (844, 390))
  tab = start_game()
  tab.resize(width, height)
  for box in tab.bounding_boxes(css(".desk > *")) {
    expect box.x >= 0.0 and box.x + box.width <= F64(width)
    expect box.y >= 0.0 and box.y + box.height <= F64(height)
  }
}

test "her poise and the ink can be read on a small phone that's held sideways" {
  tab = start_game()
  tab.resize(568, 320)
  for box in tab.bounding_boxes(css(".reading b")) { expect box.x + box.width <= 568.0 }
}

test "in a window of any shape, the panels fit it, and what they hold fits them" {
  set_time_limit(5m)

  // Her poise is widest at the start. Later there are more dates, and she has more to say.
  tab = start_game()
  if each(false, true) {
    wait(100s)
    wait_for(tab, ".stalker .arm")
  }

  tab.press("p")
  var misfits = List<(Int, Int)>()
  for width in [320, 412, 568, 640, 700, 768, 860, 901, 1024, 1366] {
    for height in [320, 360, 412, 480, 541, 600, 700, 900] {
      // No screen is smaller than 568 by 320, whichever way it's held.
      if max(width, height) < 568 { continue }
      tab.resize(width, height)
      is_inside = tab.bounding_boxes(css(".desk > *")).all(box => {
        min(box.x, box.y) >= 0.0
          and box.x + box.width <= F64(width)
          and box.y + box.height <= F64(height)
      })

      if not is_inside or tab.overflows_horizontally(css(".sheet, .reading p")) {
        misfits.push((width, height))
      }
    }
  }

  expect misfits == []
}

test "in a low window the stamp can be played, and in a square one the note stays in its box" {
  tab = player.start_with("Obliterator")
  (width, height) = each((360, 370), (500, 480))
  tab.resize(width, height)
  expect tab.bounding_box(css(".stage")).width >= 180.0
  expect is_inside(tab.bounding_box(css(".commission p")), tab.bounding_box(css(".commission")))
}

// Each panel, with what she has to be able to read on it, and how many things that is.
const readings: List<(Text, Text, Int)> = [
  (".itinerary", ".itinerary .kicker, li[aria-current] > :not(.dot)", 3),
  (".commission", ".commission p", 1),
  (".mirror", ".poise p, .poise b", 2),
  (".gauge", ".gauge p, .gauge b, .gauge small", 3),
  (".pause", ".pause button", 1),
]

// What's wrong with the desk as it stands, if anything.
fn desk_fault(tab: BrowserTab, width: Int, height: Int) -> Text? {
  var placed: List<BoundingBox> = [tab.bounding_box(css(".stage"))]
  if placed[0].width < 180.0 { return "the stamp is too small" }
  for (panel, words, count) in readings {
    (box, boxes) = (tab.bounding_box(css(panel)), tab.bounding_boxes(css(words)))
    if placed.any(other => other.overlaps(box)) { return "{panel} covers something" }
    if boxes.count(it => it.height >= 12.0 and is_inside(it, box)) != count {
      return "{panel} can't be read"
    }

    placed.push(box)
  }

  placed.push(tab.bounding_box(css("main")))
  if not placed.all(box => is_in_window(box, width, height)) { return "it needs scrolling" }
  if tab.overflows_horizontally(css(".sheet, .sheet p, li, .pause button")) { return "words spill" }
  none
}

test "in a window of any shape the desk can be played and read, and the stamp holds still" {
  set_time_limit(15m)

  tab = player.start_with("Obliterator")
  tab.set_reduced_motion(true)
  windows = [(360, 370), (400, 400), (401, 400), (320, 568)] + player.every_window()
  var faults = List<Text>(), stamps = Map<(Int, Int), BoundingBox>()

  // These have the longest note, a note with a seal, and her longest remark beside five dates.
  for moment in ["arrival", "win", "island"] {
    if moment == "win" {
      wait(15s)
      wait_for(tab, ".outline:has(.edge[width='140'])")
      player.point_at_refuge(tab)
      wait_for(tab, ".commission.won")
    } else if moment == "island" {
      while not tab.has_text(css("[aria-current]"), "Isle of Sulk") { wait(2s) }
      wait_for(tab, ".stalker .arm")
    }

    for (width, height) in windows {
      tab.resize(width, height)
      stamp = tab.bounding_box(css(".stage"))
      has_shifted = stamps.get_or_insert((width, height), stamp) != stamp
      fault = if has_shifted { "the stamp has shifted" } else { desk_fault(tab, width, height) }
      if fault is some(why) { faults.push("{moment}, {width} by {height}: {why}") }
    }
  }

  expect faults == []
}

test "where there's room, the stamp is as large as ever" {
  (width, height, least) = each((320, 568, 230.0), (800, 390, 309.0), (1280, 720, 587.0))
  tab = start_game()
  tab.resize(width, height)
  expect tab.bounding_box(css(".stage")).width.round() >= least
}

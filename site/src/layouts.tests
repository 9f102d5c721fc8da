// The desk's layouts, which are in site/layouts.css.
import test_tabs { BoundingBox, BrowserTab, css, wait }
import ./player { start_game, wait_for }
import ./windows { everyday_windows, is_in_window, is_inside, windows_of_every_shape }

with test_tabs

table Part      | selector: Str {
  map           | ".chart"
  her_picture   | ".reflection"
  clerk_picture | ".gauge svg"
  remark        | ".mirror q"
  dot           | "li[aria-current] .dot"
  other_offices | "li:last-child"
  hint          | ".pause p"
}

test "each layout hides just what its table says" {
  strips: List<Part> = [:other_offices, :hint]
  pictures: List<Part> = [:her_picture, :clerk_picture]
  map: List<Part> = [:map]
  cramped = map + pictures + [:remark, :dot] + strips
  tab = start_game()
  for (width, height, hidden) in [
    // Wide
    (1001, 541, List<Part>()),
    // Sideways
    (1000, 541, strips),
    (1001, 540, strips),
    (801, 480, strips),
    (800, 480, pictures + strips),
    (700, 381, pictures + strips),
    (700, 380, map + pictures + strips),
    (568, 520, pictures + strips),
    // Upright
    (500, 521, map + strips),
    (1001, 1001, map + strips),
    // Cramped
    (500, 520, cramped),
    (567, 540, cramped),
  ] {
    tab.resize(width, height)
    expect (width, height, Part.all.filter(part => not tab.is_visible(css(part.selector))))
      == (width, height, hidden)
  }
}

test "the stamp has its size on each side of a change of layout" {
  tab = start_game()
  for (width, height, stamp_width) in [
    (500, 520, 342), (500, 521, 190), (567, 520, 388), (568, 520, 295), (390, 800, 366),
    (1920, 1080, 891),
  ] {
    tab.resize(width, height)
    expect tab.bounding_box(css(".stage")).width.round() == F64(stamp_width)
  }
}

test "where there's room, the stamp is as large as ever" {
  (width, height, least) = each((320, 568, 230.0), (800, 390, 309.0), (1280, 720, 587.0))
  tab = start_game()
  tab.resize(width, height)
  expect tab.bounding_box(css(".stage")).width.round() >= least
}

// Each panel, with what she has to be able to read on it, and how many things that is.
const readings: List<(Text, Text, Int)> = [
  (".itinerary", ".itinerary .kicker, li[aria-current] > :not(.dot)", 3),
  (".commission", ".commission p", 1),
  (".mirror", ".poise p, .poise b", 2),
  (".gauge", ".gauge p, .gauge b, .gauge small", 3),
  (".pause", ".pause button", 1),
]

// What's wrong with the desk as it stands, if anything.
fn desk_fault(tab: BrowserTab, width: Int, height: Int) -> Text? {
  var placed: List<BoundingBox> = [tab.bounding_box(css(".stage"))]
  if placed[0].width < 180.0 { return "the stamp is too small" }
  for (panel, words, count) in readings {
    (box, boxes) = (tab.bounding_box(css(panel)), tab.bounding_boxes(css(words)))
    if placed.any(other => other.overlaps(box)) { return "{panel} covers something" }
    if boxes.count(it => it.height >= 12.0 and is_inside(it, box)) != count {
      return "{panel} can't be read"
    }

    placed.push(box)
  }

  placed.append(tab.bounding_boxes(css("main, .desk > *")))
  if not placed.all(box => is_in_window(box, width, height)) { return "it needs scrolling" }
  if tab.overflows_horizontally(css(".sheet, .sheet p, li, .pause button")) { return "words spill" }
  none
}

// A tour of some windows, which is made again at each of a journey's moments.
data Tour { windows: List<(Int, Int)>, stamps: Map<(Int, Int), BoundingBox> = Map() }

fn Tour.find_faults(edit self, tab: BrowserTab) -> List<Text> {
  var faults = List<Text>()
  for (width, height) in @windows {
    tab.resize(width, height)
    stamp = tab.bounding_box(css(".stage"))
    has_shifted = @stamps.get_or_insert((width, height), stamp) != stamp
    fault = if has_shifted { "the stamp has shifted" } else { desk_fault(tab, width, height) }
    if fault is some(why) { faults.push("{width} by {height}: {why}") }
  }

  faults
}

test "in a window of any shape the desk can be played and read, and the stamp holds still" {
  set_time_limit(15m)

  // The obliterator has the longest note.
  tab = player.start_with("Obliterator")
  tab.set_reduced_motion(true)
  var tour = Tour { windows: windows_of_every_shape() }
  expect tour.find_faults(tab) == []

  // A note that's won has a seal too.
  wait(15s)
  wait_for(tab, ".outline:has(.edge[width='140'])")
  player.point_at_ring(tab)
  wait_for(tab, ".commission.won")
  expect tour.find_faults(tab) == []

  // This is her longest remark, beside five dates.
  while not tab.has_text(css("[aria-current]"), "Isle of Sulk") { wait(2s) }
  wait_for(tab, ".stalker .arm")
  expect tour.find_faults(tab) == []
}

test "in everyday windows the desk fits too, and so does the pause's dialog" {
  set_time_limit(10m)

  // Her poise is widest at the start.
  tab = start_game()
  var tour = Tour { windows: everyday_windows() }
  expect tour.find_faults(tab) == []
  tab.press("p")
  expect tour.find_faults(tab) == []

  // Later there are more dates, and she has more to say.
  tab.press("escape")
  wait(100s)
  wait_for(tab, ".stalker .arm")
  tab.press("p")
  expect tour.find_faults(tab) == []
}

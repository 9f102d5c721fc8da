import test_tabs { BrowserTab, css, open_blank_tab, wait }
import ./art/duchess { Expression }
import ./kept { Kept, open_kept, save_picture }
import ./player { start_game, wait_for }
import ./windows { is_in_window, windows_of_every_shape }

with test_tabs

const towns = [
  "Great Ormolu", "Port Drizzle", "Upper Yodel", "Mirage Wells", "Isle of Sulk", "Far Utterly",
]

fn placements(tab: BrowserTab, selector: Str) -> List<Text> {
  List.filled_by(
    tab.count(css(selector)),
    i => tab.attribute(css("{selector}:nth-child({i + 1})"), "transform")
      else panic("it has no transform"),
  )
}

// Counts a date such as "3 APR" from the start of March.
fn day_of(date: Str) -> F64 {
  (day, month) = date.cut(' ')
  player.number(day) + match month else "" {
    "MAR" => 0.0
    "APR" => 31.0
    "MAY" => 61.0
    else => panic("the journey can't last that long")
  }
}

// Plays to the end by following the green ring, and returns where each outline was, and the
// gauge's last reading.
fn dodge_everything(tab: BrowserTab) -> (List<Text>, F64) {
  var outlines = List<Text>(), inked = 0.0
  loop {
    wait_for(tab, ".outline, #cover")
    if tab.count(css("#cover")) > 0 { return (outlines, inked) }
    outlines.append(placements(tab, ".outline"))
    player.walk_to_ring(tab)
    wait_for(tab, ".thump")
    inked = player.number(tab.texts(css(".gauge b"))[0].strip_suffix("%"))
  }
}

fn sums_shown(tab: BrowserTab) -> List<F64> {
  tab.texts(css("dd"))
    .map(line => player.number(line.replace(",", "").replace("−", "-").cut(' ').0))
}

test "a flawless journey leaves her radiant, on an envelope with every mark in order" {
  set_time_limit(4m)

  tab = start_game()
  (outlines, inked) = dodge_everything(tab)
  expect outlines.size >= 25 and placements(tab, "#cover .ink .print") == outlines
  expect tab.texts(css("h1")) == ["Her Grace is radiant"]
  expect player.expression(tab, "#cover") == "radiant" and tab.count(css(".stains > g")) == 0

  expect tab.texts(css(".town text")).join("") == towns.join("").replace(" ", "").upper_ascii()
  expect tab.texts(css(".forwarding text:first-child")).join(",") == towns.join(",")
  dates = tab.texts(css(".ink .date"))
  days = dates.map(date => day_of(date))
  for i, note in tab.texts(css(".forwarding text:nth-child(2)")) {
    is_island = towns[i] == "Isle of Sulk"
    expect note.upper_ascii().ends_with(". {dates[i]}{if is_island { " S.T." } else { "" }}")
    expect i == 0 or days[i - 1] < days[i] or is_island and days[i - 1] == days[i]
  }

  expect tab.texts(css(".kicker")) == ["Delivered after {(days[5] - 28.0).to_fixed(0)} days"]

  counts = tab.texts(css("dt"))[1..4].map(line => player.number(line.cut(' ').0))
  sums = sums_shown(tab)
  expect counts[0] >= 1.0 and counts[1] >= 1.0
  expect sums[..4] == [1000.0, 100.0 * counts[0], 20.0 * counts[1], 200.0 * counts[2]]
  usual = sums[..4].sum()
  reduced = (usual * inked / 50.0).floor()
  expected: List<F64> = if inked < 50.0 { [reduced - usual, reduced] } else { [usual] }
  expect sums[4..] == expected
  expect tab.texts(css(".best")) == ["Your best offer is {tab.texts(css("dd.total"))[0]}."]
}

test "if she never moves she's inconsolable and worthless, and can be posted again" {
  set_time_limit(4m)

  tab = start_game()
  wait(3m)
  expect tab.texts(css("h1")) == ["Her Grace is inconsolable"]
  expect player.expression(tab, "#cover") == "inconsolable"
  expect tab.count(css("#cover .ink .print")) == 25 + 6 * 3
  expect tab.count(css("#cover .stains .die-obliterator")) == 18
  expect tab.texts(css("dd")) == ["0", "0", "0", "0", "0", "0 crowns"]
  expect tab.texts(css("dt"))[3] == "0 commissions" and tab.count(css(".seal")) == 0

  tab.click("Post another")
  expect tab.count(css(".print")) == 0 and tab.texts(css(".poise b, .gauge b")) == ["100", "0%"]
  wait_for(tab, ".outline")
}

// Takes this many direct hits, and then dodges everything else.
fn finish_after_hits(tab: BrowserTab, hits: Int) {
  while tab.texts(css(".poise b")) != ["{100 - 20 * hits}"] { wait(500ms) }
  _ = dodge_everything(tab)
}

test "the envelope keeps the expression that she ended with" {
  set_time_limit(10m)

  (hits, mood, last_word) = each(
    (1, "haughty", "It is a beauty spot. Everyone will want one."),
    (2, "miffed", "Next time I shall insist on a coin."),
    (3, "furious", "Bring me the Postmaster General."),
  )

  tab = start_game()
  finish_after_hits(tab, hits)
  expect tab.texts(css("h1, q")) == ["Her Grace is {mood}", last_word]
  expect player.expression(tab, "#cover") == mood and player.expression(tab, ".likeness") == mood
  expect tab.name_of(css("#cover")).ends_with("the duchess looking {mood}")
  expect tab.count(css("#cover .stains .print")) == hits

  drawn = Expression.from_name(mood) else panic("there's no such expression")
  expect tab.count(css("#cover .features path[d='{drawn.mouth}']")) == 1
  expect tab.count(css("#cover .features path[d='{drawn.brow}']")) == 2
}

const just_short = Kept { offices_without_clerk: 5, close_shaves: 13, percent_inked: 49 }
const unsealed = Kept { offices_without_clerk: 4, close_shaves: 11, percent_inked: 47 }
const six_seals = Kept { ..unsealed, seals: [0, 1, 2, 3, 4, 5] }
const five_seals = Kept { ..unsealed, poise: 90, percent_inked: 50, seals: [0, 1, 3, 4, 5] }

test "a letter that's 10% inked has a line for what's taken off" {
  tab = open_kept(Kept { close_shaves: 5, percent_inked: 10 })
  expect tab.texts(css("dt"))[3] == "Insufficiently cancelled (10%)"
  expect tab.texts(css("dd")) == ["1,000", "0", "100", "−880", "220 crowns"]
}

test "a kept envelope at 49% opens at the reduced sum, and the best offer stays" {
  tab = open_kept(just_short)
  expect tab.texts(css("dt"))[3] == "Insufficiently cancelled (49%)"
  expect tab.texts(css("dd")) == ["1,000", "500", "260", "−36", "1,724 crowns"]
  expect tab.texts(css(".best")) == ["Your best offer is 1,760 crowns."]
}

test "the line for short ink fits the narrowest phone" {
  tab = open_kept(just_short)
  tab.resize(320, 568)
  expect not tab.overflows_horizontally(css("html, .sheet, dl"))
}

test "with enough ink, nothing is taken off" {
  tab = open_kept(Kept { ..just_short, percent_inked: each(50, 56) })
  expect tab.texts(css("dt"))[2..] == ["13 close shaves", "A collector offers"]
  expect tab.texts(css("dd")) == ["1,000", "500", "260", "1,760 crowns"]
}

test "each commission adds 200 to the usual sum" {
  tab = open_kept(five_seals)
  expect tab.texts(css("dt"))[3..] == ["5 commissions", "A collector offers"]
  expect tab.texts(css("dd")) == ["900", "400", "220", "1,000", "2,520 crowns"]

  short = open_kept(Kept { ..five_seals, percent_inked: 47 })
  expect short.texts(css("dd")) == ["900", "400", "220", "1,000", "−152", "2,368 crowns"]
}

test "just the offices where she won have seals, on the screen and in the saved picture" {
  tab = open_kept(five_seals)
  expect player.sealed_towns(tab)
    == ["Great Ormolu", "Port Drizzle", "Mirage Wells", "Isle of Sulk", "Far Utterly"]

  entries = save_picture(tab)
    .split_text(`class="forwarding"`)
    .list()[1..]
    .map(it => it.contains(`class="seal"`))
  expect entries == [true, true, false, true, true, true]
}

test "a seal hides no writing, and is out of any mark's reach" {
  tab = open_kept(Kept { ..six_seals, percent_inked: 50 })
  tab.set_reduced_motion(true)
  seals = tab.bounding_boxes(css("#cover .seal"))
  stamp = tab.bounding_box(css("#cover .stamp > rect:first-of-type"))
  expect seals.size == 6
  for seal in seals {
    expect seal.x + seal.width < stamp.x - 116.0 * stamp.width / 428.0
    for box in tab.bounding_boxes(css("#cover text, .forwarding > path")) {
      expect seal.x + seal.width <= box.x
        or seal.y + seal.height <= box.y
        or box.y + box.height <= seal.y
    }
  }
}

test "the best offer counts a short letter's reduced sum" {
  set_time_limit(4m)

  // She lures every mark to the left edge, and dodges it.
  tab = start_game()
  loop {
    tab.key_down("left")
    wait_for(tab, ".outline, #cover")
    if tab.count(css("#cover")) > 0 { break }
    tab.key_up("left")
    tab.key_down("right")
    wait_for(tab, ".thump")
    tab.key_up("right")
  }

  sums = sums_shown(tab)
  inked = player.number(tab.texts(css("dt"))[4].cut('(').1?.strip_suffix("%)"))
  expect sums[4] < 0.0 and sums[5] == (sums[..4].sum() * inked / 50.0).floor()
  expect sums[5] > 0.0 and sums[5] == sums[..5].sum()
  expect tab.texts(css(".best")) == ["Your best offer is {tab.texts(css("dd"))[5]}."]
}

test "the saved envelope is a picture that stands alone" {
  set_time_limit(5m)

  tab = start_game()
  wait(3m)
  tab.click("Save the envelope")
  expect tab.downloads().map(file => file.name) == ["dodging-the-postmark.svg"]
  picture = tab.downloads()[0].text()
  expect picture.starts_with("<svg") and picture.contains(`xmlns="http://www.w3.org/2000/svg"`)
  expect picture.contains(`data-expression="inconsolable"`) and picture.contains("LAST POST")
  for id in ["face", "picture", "worn"] { expect picture.contains("id=\"{id}\"") }
}

test "the envelope shows her where she ended up, if that's clean paper" {
  set_time_limit(4m)

  tab = start_game()
  tab.key_down("left")
  while tab.count(css(".ink .print")) < 25 + 6 * 3 { wait(500ms) }
  tab.key_up("left")
  tab.key_down("right")
  wait_for(tab, "#cover")
  expect player.position(tab, "#cover .head") == (398.0, 290.0)
}

test "the envelope arrives in sight on a phone that's held sideways" {
  set_time_limit(5m)

  tab = start_game()
  tab.resize(844, 390)
  tab.set_reduced_motion(true)
  wait(3m)
  cover = tab.bounding_box(css("#cover"))
  expect cover.y >= 0.0 and cover.y + cover.height <= 390.0
}

// What's wrong with the last screen as it stands, if anything.
fn envelope_fault(tab: BrowserTab, width: Int, height: Int) -> Str? {
  cover = tab.bounding_box(css("#cover"))
  if not is_in_window(cover, width, height) { return "out of view" }
  if cover.width < 290.0 { return "too small" }
  if tab.overflows_horizontally(css("html, .sheet, dl")) { return "too wide" }

  buttons = tab.bounding_boxes(css(".keepsake button"))
  kept_clear = tab.bounding_boxes(css("#cover .stamp > path, #cover text, #cover .seal, .sheet"))
  expect buttons.size == 3
  if buttons.any(button => kept_clear.any(box => box.overlaps(button))) { return "covered" }
  if not buttons.all(button => is_in_window(button, width, height)) { return "no buttons" }
  if cover.overlaps(tab.bounding_box(css(".sheet"))) { return "under the valuation" }
  none
}

test "in a window of any shape, the envelope opens in view, large enough and uncovered" {
  set_time_limit(10m)

  // In a low window the first screen has to be scrolled to its button, and this one mustn't be.
  tab = open_kept(six_seals)
  tab.set_reduced_motion(true)
  var faults = List<Text>()
  for (width, height) in windows_of_every_shape() {
    tab.resize(width, height)
    if tab.bounding_box(css("#cover")).width < 290.0 {
      faults.push("{width} by {height}: too small once the window is resized")
    }

    tab.reload()
    tab.click("See your last envelope")
    if envelope_fault(tab, width, height) is some(fault) {
      faults.push("{width} by {height}: {fault}")
    }
  }

  expect faults == []
}

test "in a small window a letter is delivered in view, and the offer and buttons can be reached" {
  set_time_limit(5m)

  (width, height) = each((320, 360), (568, 320))
  tab = open_blank_tab()
  tab.add_touch_screen()
  tab.resize(width, height)
  tab.set_reduced_motion(true)
  tab.set_frame_rate(10)
  tab.visit("/")
  tab.store(:local, "dodging-the-postmark", `{"has_sound":false}`)
  tab.click("Post the letter")
  wait(3m)
  expect envelope_fault(tab, width, height) is none

  tab.scroll_by(css(".kicker"), 0.0, 2000.0)
  for part in [css("dd.total"), "Post another", "Save the envelope"] {
    expect is_in_window(tab.bounding_box(part), width, height)
  }
}

test "where there's room, the envelope is as large as ever" {
  (width, height, least) = each((800, 390, 416.0), (1280, 720, 896.0))
  tab = open_kept(unsealed)
  tab.set_reduced_motion(true)
  tab.resize(width, height)
  expect tab.bounding_box(css("#cover")).width.round() >= least
}

test "zooming doubles the envelope and can be undone, and doesn't change the saved picture" {
  tab = open_kept(unsealed)
  tab.set_reduced_motion(true)
  tab.resize(1280, 720)
  expect tab.bounding_box(css("#cover")).width.round() == 896.0
  unzoomed = save_picture(tab)

  tab.click("Zoom in")
  expect tab.bounding_box(css("#cover")).width.round() == 1792.0
  expect save_picture(tab) == unzoomed

  tab.click("Show all")
  expect tab.bounding_box(css("#cover")).width.round() == 896.0
}

test "one office, one close shave and one commission are each in the singular" {
  tab = open_kept(Kept { offices_without_clerk: 1, close_shaves: 1, percent_inked: 60, seals: [2] })
  expect tab.texts(css("dt"))[..4]
    == ["Poise of 100", "1 office without the clerk", "1 close shave", "1 commission"]
  expect tab.texts(css("dd")) == ["1,000", "100", "20", "200", "1,320 crowns"]
}

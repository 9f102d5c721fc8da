import test_tabs { BrowserTab, css, open_tab, wait }
import ./art/duchess { Expression }
import ./player { start_game, wait_for }

with test_tabs

const towns = [
  "Great Ormolu", "Port Drizzle", "Upper Yodel", "Mirage Wells", "Isle of Sulk", "Far Utterly",
]

fn placements(tab: BrowserTab, selector: Str) -> List<Text> {
  List.filled_by(
    tab.count(css(selector)),
    i => tab.attribute(css("{selector}:nth-child({i + 1})"), "transform")
      else panic("it has no transform"),
  )
}

// Counts a date such as "3 APR" from the start of March.
fn day_of(date: Str) -> F64 {
  (day, month) = date.cut(' ')
  player.number(day) + match month else "" {
    "MAR" => 0.0
    "APR" => 31.0
    "MAY" => 61.0
    else => panic("the journey can't last that long")
  }
}

// Plays to the end by following the green ring, and returns where each outline was.
fn dodge_everything(tab: BrowserTab) -> List<Text> {
  var outlines = List<Text>()
  loop {
    wait_for(tab, ".outline, #cover")
    if tab.count(css("#cover")) > 0 { return outlines }
    outlines.append(placements(tab, ".outline"))
    player.walk_to_refuge(tab)
    wait_for(tab, ".thump")
  }
}

test "a flawless journey leaves her radiant, on an envelope with every mark in order" {
  set_time_limit(4m)

  tab = start_game()
  outlines = dodge_everything(tab)
  expect outlines.size >= 25 and placements(tab, "#cover .ink .print") == outlines
  expect tab.texts(css("h1")) == ["Her Grace is radiant"]
  expect player.expression(tab, "#cover") == "radiant" and tab.count(css(".stains > g")) == 0

  expect tab.texts(css(".town text")).join("") == towns.join("").replace(" ", "").upper_ascii()
  expect tab.texts(css(".forwarding text:first-child")).join(",") == towns.join(",")
  dates = tab.texts(css(".ink .date"))
  days = dates.map(date => day_of(date))
  for i, note in tab.texts(css(".forwarding text:nth-child(2)")) {
    expect note.upper_ascii().ends_with(". {dates[i]}")
    expect i == 0 or days[i - 1] < days[i]
  }

  expect tab.texts(css(".kicker")) == ["Delivered after {(days[5] - 28.0).to_fixed(0)} days"]

  counts = tab.texts(css("dt"))[1..3].map(line => player.number(line.cut(' ').0))
  sums = tab.texts(css("dd")).map(line => player.number(line.replace(",", "").cut(' ').0))
  expect counts[0] >= 1.0 and counts[1] >= 1.0
  expect sums == [1000.0, 100.0 * counts[0], 20.0 * counts[1], sums[0] + sums[1] + sums[2]]
  expect tab.texts(css(".best")) == ["Your best offer is {tab.texts(css("dd"))[3]}."]
}

test "if she never moves she's inconsolable and worthless, and can be posted again" {
  set_time_limit(4m)

  tab = start_game()
  wait(3m)
  expect tab.texts(css("h1")) == ["Her Grace is inconsolable"]
  expect player.expression(tab, "#cover") == "inconsolable"
  expect tab.count(css("#cover .ink .print")) == 25 + 6 * 3
  expect tab.count(css("#cover .stains .die-obliterator")) == 18
  expect tab.texts(css("dd")) == ["0", "0", "0", "0 crowns"]

  tab.click("Post another")
  expect tab.count(css(".print")) == 0 and tab.texts(css(".poise b, .gauge b")) == ["100", "0%"]
  wait_for(tab, ".outline")
}

// Takes this many direct hits, and then dodges everything else.
fn finish_after_hits(tab: BrowserTab, hits: Int) {
  while tab.texts(css(".poise b")) != ["{100 - 20 * hits}"] { wait(500ms) }
  _ = dodge_everything(tab)
}

test "the envelope keeps the expression that she ended with" {
  set_time_limit(10m)

  (hits, mood, last_word) = each(
    (1, "haughty", "It is a beauty spot. Everyone will want one."),
    (2, "miffed", "Next time I shall insist on a coin."),
    (3, "furious", "Bring me the Postmaster General."),
  )

  tab = start_game()
  finish_after_hits(tab, hits)
  expect tab.texts(css("h1, q")) == ["Her Grace is {mood}", last_word]
  expect player.expression(tab, "#cover") == mood and player.expression(tab, ".likeness") == mood
  expect tab.name_of(css("#cover")).ends_with("the duchess looking {mood}")
  expect tab.count(css("#cover .stains .print")) == hits

  drawn = Expression.from_name(mood) else panic("there's no such expression")
  expect tab.count(css("#cover .features path[d='{drawn.mouth}']")) == 1
  expect tab.count(css("#cover .features path[d='{drawn.brow}']")) == 2
}

test "a worse journey doesn't replace the best offer" {
  set_time_limit(4m)

  tab = start_game()
  tab.store(:local, "dodging-the-postmark", `{"has_sound":false,"best_offer":1234}`)
  wait(3m)
  expect tab.texts(css(".best")) == ["Your best offer is 1,234 crowns."]
}

test "the finished envelope outlasts a reload" {
  set_time_limit(4m)

  tab = start_game()
  wait(3m)
  tab.reload()
  tab.click("See your last envelope")
  expect tab.count(css("#cover .ink .print")) == 25 + 6 * 3
  expect player.expression(tab, "#cover") == "inconsolable"
}

// All that the last screen says, and the whole picture as it's saved.
fn look_and_save(tab: BrowserTab) -> (List<Text>, Text) {
  tab.click("Save the envelope")
  (tab.texts(css(".sheet > *")), tab.downloads().last()?.text() else panic("nothing was saved"))
}

test "however the last screen is left, all of it comes back just as it was" {
  set_time_limit(5m)

  tab = start_game()
  tab.reload()
  expect not tab.is_visible("See your last envelope")
  tab.click("Post the letter")
  player.spread_three_marks(tab)
  wait(3m)
  delivered = look_and_save(tab)

  tab.reload()
  tab.click("See your last envelope")
  expect look_and_save(tab) == delivered

  tab.click("Post another")
  wait_for(tab, ".thump")
  tab.close()
  later = open_tab("/")
  later.click("See your last envelope")
  expect look_and_save(later) == delivered
}

test "the saved envelope is a picture that stands alone" {
  set_time_limit(5m)

  tab = start_game()
  wait(3m)
  tab.click("Save the envelope")
  expect tab.downloads().map(file => file.name) == ["dodging-the-postmark.svg"]
  picture = tab.downloads()[0].text()
  expect picture.starts_with("<svg") and picture.contains(`xmlns="http://www.w3.org/2000/svg"`)
  expect picture.contains(`data-expression="inconsolable"`) and picture.contains("LAST POST")
  for id in ["face", "picture", "worn"] { expect picture.contains("id=\"{id}\"") }
}

test "the envelope shows her where she ended up, if that's clean paper" {
  set_time_limit(4m)

  tab = start_game()
  tab.key_down("left")
  while tab.count(css(".ink .print")) < 25 + 6 * 3 { wait(500ms) }
  tab.key_up("left")
  tab.key_down("right")
  wait_for(tab, "#cover")
  expect player.position(tab, "#cover .head") == (398.0, 290.0)
}

test "the envelope arrives in sight on a phone that's held sideways" {
  set_time_limit(5m)

  tab = start_game()
  tab.resize(844, 390)
  tab.set_reduced_motion(true)
  wait(3m)
  cover = tab.bounding_box(css("#cover"))
  expect cover.y >= 0.0 and cover.y + cover.height <= 390.0
}

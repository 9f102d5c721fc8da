// Takes the pictures that test/pixels.py looks at. Each function returns notes for that script, on
// where the things in its pictures should be.
import test_tabs { BrowserTab, css, wait }
import ./player { number, wait_for }

pub fn take_pictures() -> Text {
  tab = player.start_with("Bull’s-eye")

  // The first outline is on a phone, which has styles of its own. It's caught early and late.
  tab.resize(390, 700)
  wait(3s)
  wait_for(tab, ".outline")
  var notes = photograph_stage(tab, "appearing")
  wait(1400ms)
  notes += photograph_stage(tab, "about-to-land")

  // She hardly moves, so the rest are drawn over ink and her face, and the clerk comes.
  tab.resize(900, 600)
  for (name, selector) in [
    ("wavy-lines", ".edge[width='184']"),
    ("hand-stamp", ".edge[width='132']"),
    ("clerk", ".edge[width='140']"),
    ("two-at-once", ".outline + .outline"),
  ] {
    while tab.count(css(selector)) == 0 { wait(500ms) }
    notes += photograph_stage(tab, name)

    // She then waits below the first three marks, so that the clerk holds his stamper over them.
    if name == "hand-stamp" { player.point_at(tab, 230.0, 447.0) }
    if name == "clerk" {
      (x, y) = player.position(tab, ".stamper")
      notes += "<stamper {x} {y - 27.0}>"
    }
  }

  tab.set_reduced_motion(true)
  wait(2m)
  (x, y) = player.position(tab, "#cover .head")
  notes += photograph(tab, "envelope", "#cover") + "<mouth {x} {y}>"

  // She waits just below the ring, so that it's over her wig.
  tab.click("Post another")
  player.start_again_for(tab, "Pose")
  wait_for(tab, ".outline")
  (ring_x, ring_y) = player.ring(tab)
  player.point_at(tab, ring_x + 14.0, ring_y + 42.0)
  wait(800ms)
  notes += photograph_stage(tab, "ring-over-wig")
  tab.close()
  with Random = player.Luck { number: 9 } { notes + photograph_win() }
}

// She wins a bull's-eye from just above and left of the date circle, so that the stamper rises
// through the "+200". It's caught at the thump, and on the way up.
fn photograph_win() -> Text {
  tab = player.start_with("Bull’s-eye")
  tab.resize(900, 600)
  wait(2s)
  wait_for(tab, ".gold .target")
  (x, y) = player.position(tab, ".gold")
  player.point_at(tab, x, y)
  wait_for(tab, ".outline")
  player.point_at(tab, x - 60.0, y - 75.0)
  wait(1500ms)
  tab.set_frame_rate(50)
  for _ in 0..100 {
    if tab.count(css(".fee")) == 0 { wait(20ms) }
  }

  var notes = ""
  for name in ["won", "rising"] {
    (across, down) = player.head(tab)
    baseline = down + number(tab.attribute(css(".fee"), "y"))
    notes += photograph(tab, name, ".stage") + "<fee {across} {baseline}>"
    wait(200ms)
  }

  notes
}

fn photograph_stage(tab: BrowserTab, name: Str) -> Text {
  (x, y) = player.ring(tab)
  photograph(tab, name, ".stage")
    + note_marks(tab, "outline", ".outline")
    + "<ring {x} {y}>"
    + note_gold(tab, "target")
    + note_gold(tab, "wreath")
}

fn note_gold(tab: BrowserTab, shape: Str) -> Text {
  if tab.count(css(".gold .{shape}")) == 0 { return "" }
  (x, y) = player.position(tab, ".gold")
  "<{shape} {x} {y}>"
}

// The stamp is found by its red border, which is 428 wide and begins 16 in.
fn photograph(tab: BrowserTab, name: Str, within: Str) -> Text {
  tab.screenshot(name)
  border = tab.bounding_box(css("{within} .stamp > rect:first-of-type"))
  scale = border.width / 428.0
  "<picture {name} {border.x - 16.0 * scale} {border.y - 16.0 * scale} {scale}>"
    + note_marks(tab, "ink", "{within} .ink .print")
}

fn note_marks(tab: BrowserTab, kind: Str, selector: Str) -> Text {
  var notes = ""
  for i in 1..=tab.count(css(selector)) {
    mark = "{selector}:nth-child({i})"
    (x, y) = player.position(tab, mark)
    tilt = number(tab.attribute(css(mark), "transform")?.cut_last('(').1?.strip_suffix(")"))
    sizes = ["width", "height", "rx"].map(
      name => number(tab.attribute(css("{mark} > rect:first-child"), name))
    )
    notes += "<{kind} {x} {y} {tilt} {sizes[0] / 2.0} {sizes[1] / 2.0} {sizes[2]}>"
  }

  notes
}

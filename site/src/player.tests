// Helpers that play the game by what's on the screen.
import test_tabs { BrowserTab, css, open_tab, wait }

// Sound needs Chromium, which is much slower than the simulated browser.
pub fn start_game(has_sound: Bool = false) -> BrowserTab {
  tab = open_tab("/")
  if not has_sound {
    tab.store(:local, "dodging-the-postmark", `{"has_sound":false}`)
  }

  tab.set_frame_rate(10)
  tab.click("Post the letter")
  tab
}

// The page's random numbers follow from this one, so a test can choose its journey.
pub data Luck { number: Int }

pub Luck is Random {
  fn below(self, n: Int) -> Int { @number % n }
  fn bytes(self, n: Int) -> List<u8> { List.filled(n, u8(0)) }
}

pub fn start_with(wanted: Str) -> BrowserTab {
  tab = start_game()
  start_again_for(tab, wanted)
  tab
}

// Starts again until the first office has this commission.
pub fn start_again_for(tab: BrowserTab, wanted: Str) {
  while commission(tab) != "{wanted}:" {
    tab.click("Pause")
    tab.click("Start again")
  }
}

// The heading of the collector's note, such as "Pose:" or "Pose won!".
pub fn commission(tab: BrowserTab) -> Text { tab.texts(css(".commission b"))[0] }

pub fn wait_for(tab: BrowserTab, selector: Str) {
  for _ in 0..2000 {
    if tab.count(css(selector)) > 0 { return }
    wait(100ms)
  }

  panic("it never appeared")
}

pub fn number(text: Str?) -> F64 { text?.to_float() else panic("that isn't a number") }

// Reads the start of a transform such as "translate(230 290) rotate(4)".
pub fn position(tab: BrowserTab, selector: Str) -> (F64, F64) {
  transform = tab.attribute(css(selector), "transform") else panic("it has no transform")
  (x, y) = transform.cut(')').0.cut(' ')
  (number(x.strip_prefix("translate(")), number(y))
}

pub fn head(tab: BrowserTab) -> (F64, F64) { position(tab, ".head") }

pub fn expression(tab: BrowserTab, within: Str) -> Text {
  tab.attribute(css("{within} .features"), "data-expression") else panic("she has no expression")
}

pub fn ring(tab: BrowserTab) -> (F64, F64) {
  circle = css(".ring")
  (number(tab.attribute(circle, "cx")), number(tab.attribute(circle, "cy")))
}

// How many pixels there are to a unit. The pad is 540 units wide, with 40 on each side of the
// stamp.
pub fn pad_scale(tab: BrowserTab) -> F64 { tab.bounding_box(css(".pad")).width / 540.0 }

// Where a point of the stamp is, in pixels from the corner of the element that's `over` it.
pub fn in_pixels(tab: BrowserTab, x: F64, y: F64, over: Str) -> (F64, F64) {
  (pad, other, scale) = (tab.bounding_box(css(".pad")), tab.bounding_box(css(over)), pad_scale(tab))
  (pad.x - other.x + (x + 40.0) * scale, pad.y - other.y + (y + 40.0) * scale)
}

// Moves the mouse to a point of the stamp, in one step.
pub fn point_at(tab: BrowserTab, x: F64, y: F64, over: Str = ".pad") {
  (across, down) = in_pixels(tab, x, y, over)
  tab.point_at(css(over), across, down)
}

pub fn point_at_ring(tab: BrowserTab) {
  (x, y) = ring(tab)
  point_at(tab, x, y)
}

// Dodges the first office's marks, and lures them to the middle, the left edge and the bottom left.
pub fn spread_three_marks(tab: BrowserTab) {
  for key in ["left", "down", "right"] {
    wait_for(tab, ".outline")
    tab.key_down(key)
    wait_for(tab, ".thump")
    tab.key_up(key)
  }
}

pub fn walk_to_ring(tab: BrowserTab) {
  (x, y) = ring(tab)
  walk_to(tab, x, y)
}

// Taps the arrow keys, a tick at a time, until she's there or what's shown `during` it has gone.
pub fn walk_to(tab: BrowserTab, to_x: F64, to_y: F64, during: Str = ".outline") {
  tab.set_frame_rate(50)
  while tab.count(css(during)) > 0 {
    (x, y) = head(tab)
    ways = [("left", x - to_x), ("right", to_x - x), ("up", y - to_y), ("down", to_y - y)]
    needed = ways.filter(way => way.1 > 4.0)
    if needed.is_empty() { break }
    for (key, _) in needed { tab.key_down(key) }
    wait(20ms)
    for (key, _) in needed { tab.key_up(key) }
  }

  tab.set_frame_rate(10)
}

pub fn sealed_towns(tab: BrowserTab) -> List<Text> {
  tab.texts(css(".forwarding:has(.seal) text:first-child"))
}

import test_tabs { css, wait }
import ./player { head, start_game, wait_for }

with test_tabs

test "a held key slides her as far as the frame" {
  (key, x, y) =
    each(("left", 62.0, 290.0), ("d", 398.0, 290.0), ("w", 230.0, 92.0), ("down", 230.0, 470.0))
  tab = start_game()
  tab.key_down(key)
  wait(1s)
  expect head(tab) == (x, y)
}

test "she stops when the key is let go" {
  tab = start_game()
  tab.key_down("right")
  wait(300ms)
  tab.key_up("right")
  wait(100ms)
  stopped = head(tab)
  wait(1s)
  expect head(tab) == stopped and 230.0 < stopped.0 < 398.0
}

test "a tap that falls between two frames still nudges her" {
  tab = start_game()
  tab.press("left")
  wait(1s)
  expect head(tab) == (227.0, 290.0)
}

test "a key doesn't steer with Ctrl, Alt or Command, but does with Shift" {
  tab = start_game()
  for chord in ["ctrl+left", "alt+a", "meta+d"] {
    tab.press(chord)
    wait(300ms)
    expect head(tab) == (230.0, 290.0)
  }

  tab.press("shift+left")
  wait(300ms)
  expect head(tab) == (227.0, 290.0)
}

test "a mark lands just where its outline was, and stains her if she stays" {
  tab = start_game()
  wait_for(tab, ".outline")
  outline = tab.attribute(css(".outline"), "transform")
  expect player.position(tab, ".outline") == (230.0, 290.0)
  expect player.expression(tab, ".head") == "alarmed"
  wait(1500ms)
  expect tab.count(css(".ink .print")) == 0
  wait(300ms)
  expect tab.attribute(css(".ink .print"), "transform") == outline
  expect tab.count(css(".outline")) == 0 and player.expression(tab, ".head") == "wincing"

  // The stain goes with her, and the ink stays behind.
  tab.key_down("left")
  wait(1s)
  expect player.position(tab, ".head .stains > g") == (-230.0, -290.0)
  expect tab.attribute(css(".ink .print"), "transform") == outline
}

test "the green ring is a safe place" {
  set_time_limit(2m)

  tab = start_game()
  wait_for(tab, ".outline")
  expect tab.count(css(".peril")) == 1
  player.point_at_ring(tab)
  wait_for(tab, ".ink .print")
  expect tab.count(css(".peril")) == 0 and tab.count(css(".stains > g")) == 0
}

test "keys that leave her just short of the ring are helped, but only if it's shown" {
  set_time_limit(2m)

  tab = start_game()
  wait_for(tab, ".outline")
  (x, y) = player.ring(tab)
  is_shown = each(true, false)
  tab.store(:local, "dodging-the-postmark", "\{\"has_sound\":false,\"shows_refuge\":{is_shown}}")
  player.walk_to(tab, x + (230.0 - x) / 3.0, y + (290.0 - y) / 3.0)
  wait_for(tab, ".ink .print")
  expect tab.texts(css(".poise b")) == [if is_shown { "100" } else { "90" }]
}

test "an outline is drawn at the size that the rules use" {
  tab = start_game()
  wait_for(tab, ".thump")
  wait_for(tab, ".outline")
  sizes = ["x", "y", "width", "height", "rx"].map(
    name => player.number(tab.attribute(css(".edge"), name))
  )
  expect sizes == [-92.0, -27.0, 184.0, 54.0, 8.0]
}

test "dodging into old ink gets her splashed" {
  tab = start_game()
  tab.key_down("left")
  for (from, to) in [("left", "right"), ("right", "left")] {
    wait_for(tab, ".outline")
    tab.key_up(from)
    tab.key_down(to)
    wait_for(tab, ".thump")
  }

  expect tab.count(css(".head .splash")) == 1 and tab.count(css(".head .print")) == 0
  expect tab.texts(css(".poise b")) == ["95"]
}

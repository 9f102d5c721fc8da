import test_tabs { css, open_tab, role, wait }
import ./player { Luck, head, start_game, wait_for }

with test_tabs

test "a pause holds a falling mark in the air" {
  tab = start_game()
  wait_for(tab, ".outline")
  tab.press(each("p", "escape"))
  wait(1m)
  tab.click("Carry on")
  wait(1s)
  expect tab.count(css(".outline")) == 1 and tab.count(css(".ink .print")) == 0
  wait(1s)
  expect tab.count(css(".outline")) == 0 and tab.count(css(".ink .print")) == 1
}

test "P pauses with Shift held, but not with Ctrl" {
  (keys, pauses) = each(("shift+p", true), ("ctrl+p", false))
  tab = start_game()
  wait_for(tab, ".outline")
  tab.press(keys)
  wait(2s)
  expect tab.is_visible(role(:dialog)) == pauses
  expect tab.texts(css(".poise b")) == [if pauses { "100" } else { "80" }]
}

test "leaving the tab pauses the game, and lets go of a held key" {
  tab = start_game()
  tab.key_down("right")
  wait(200ms)
  tab.hide()
  tab.show()
  tab.click("Carry on")
  wait(1s)
  expect 230.0 < head(tab).0 < 300.0
}

test "after a pause she goes on to the ring, where the mouse is resting"
    with Random = Luck { number: 5 } {
  set_time_limit(2m)

  (is_tab_changed, key) = each((false, "escape"), (false, "enter"), (true, "escape"))
  tab = start_game()
  wait_for(tab, ".outline")
  player.point_at_ring(tab)
  if is_tab_changed {
    tab.hide()
    tab.show()
  } else {
    tab.press("p")
  }

  wait(1s)
  expect head(tab) == (230.0, 290.0)
  tab.press(key)
  wait_for(tab, ".thump")
  expect head(tab) == (300.0, 218.0) and tab.texts(css(".poise b")) == ["100"]
}

test "on the first screen, neither the keys nor a change of tab pauses or steers the journey" {
  tab = open_tab("/")
  tab.store(:local, "dodging-the-postmark", `{"has_sound":false}`)
  tab.press("p")
  tab.press("left")
  tab.hide()
  tab.show()
  expect not tab.is_visible(role(:dialog))

  tab.click("Post the letter")
  expect not tab.is_visible(role(:dialog))
  wait(4s)
  expect tab.count(css(".outline")) == 1 and head(tab) == (230.0, 290.0)
}

test "a key that's tapped during a pause doesn't take over from the mouse" {
  tab = start_game()
  player.point_at(tab, 300.0, 218.0)
  tab.press("p")
  expect head(tab) == (230.0, 290.0)
  tab.press("left")
  tab.press("escape")
  wait(1s)
  expect head(tab) == (300.0, 218.0)
}

test "a key that goes down during a pause doesn't steer afterward" {
  tab = start_game()
  tab.press("p")
  tab.key_down("left")
  tab.press("escape")
  wait(1s)
  expect not tab.is_visible(role(:dialog)) and head(tab) == (230.0, 290.0)
}

test "Escape ends a pause, and the keys steer again" {
  tab = start_game()
  tab.click("Pause")
  expect tab.is_visible(role(:dialog))
  tab.press("escape")
  expect not tab.is_visible(role(:dialog))
  tab.key_down("left")
  wait(1s)
  expect head(tab) == (62.0, 290.0)
}

test "holding Escape a little too long leaves the game paused" {
  tab = start_game()
  tab.key_down("escape")
  tab.key_repeat("escape")
  tab.key_up("escape")
  wait(10s)
  expect tab.count(css(".ink .print")) == 0
}

test "a key that's held does just what one press does, to pause or to carry on" {
  set_time_limit(2m)

  (key, is_pausing) =
    each(("p", true), ("escape", true), ("enter", true), ("escape", false), ("enter", false))

  tab = start_game()
  if is_pausing { tab.focus("Pause") } else { tab.press_in("Pause", "enter") }
  tab.key_down(key)
  for _ in 0..4 {
    expect tab.is_visible(role(:dialog)) == is_pausing
    tab.key_repeat(key)
  }
}

test "starting again brings a fresh stamp and a clean face" {
  tab = start_game()
  wait_for(tab, ".stains .print")
  tab.click("Pause")
  tab.click("Start again")
  expect tab.count(css(".print")) == 0 and tab.texts(css(".poise b")) == ["100"]
  wait_for(tab, ".outline")
}

test "the options are remembered, and the green ring can be turned off" {
  set_time_limit(2m)

  tab = start_game(has_sound: true)
  tab.click("Pause")
  expect tab.is_checked("Sound")
  tab.click("Sound")
  tab.click("Ring a safe spot in green")
  tab.reload()
  tab.click("Post the letter")
  wait_for(tab, ".outline")
  expect tab.count(css(".ring")) == 0
  tab.click("Pause")
  expect not tab.is_checked("Sound")
}

test "a round plays through with the sound on" {
  set_time_limit(2m)

  tab = start_game(has_sound: true)
  wait_for(tab, ".thump")
  wait_for(tab, ".stalker")
  expect tab.browser_messages().is_empty()
}

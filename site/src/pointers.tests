import random
import test_tabs { BrowserTab, css, open_blank_tab, wait }
import ./player { head, pad_scale, start_game }

with test_tabs

fn is_near(point: (F64, F64), x: F64, y: F64) -> Bool { (point.0 - x).hypot(point.1 - y) < 2.0 }

test "she goes to the mouse, until a key takes over" {
  tab = start_game()
  player.point_at(tab, 100.0, 400.0)
  wait(1s)
  expect is_near(head(tab), 100.0, 400.0)
  tab.key_down("left")
  wait(500ms)
  tab.key_up("left")
  wait(500ms)
  expect is_near(head(tab), 62.0, 400.0)
}

// This point is off the paper.
fn flick_to(tab: BrowserTab, x: F64, y: F64) { player.point_at(tab, x, y, over: "main") }

fn go_left(tab: BrowserTab) {
  tab.key_down("left")
  wait(2s)
  tab.key_up("left")
}

test "a flick of the mouse off the paper counts, but its moves out there don't" {
  set_time_limit(2m)

  is_button_down = each(false, true)
  tab = start_game()
  player.point_at(tab, 230.0, 290.0)
  if is_button_down { tab.pointer_down() }
  flick_to(tab, 600.0, 290.0)
  wait(1s)
  expect head(tab) == (398.0, 290.0)

  flick_to(tab, 620.0, 150.0)
  wait(500ms)
  expect head(tab) == (398.0, 290.0)

  go_left(tab)
  flick_to(tab, 590.0, 200.0)
  if is_button_down { tab.pointer_up() }
  flick_to(tab, 600.0, 220.0)
  wait(500ms)
  expect head(tab) == (62.0, 290.0)

  player.point_at(tab, 100.0, 400.0)
  wait(1s)
  expect is_near(head(tab), 100.0, 400.0)
}

test "she heads for the nearest place to the flick, whichever way it goes" {
  set_time_limit(2m)

  (x, y, near_x, near_y) =
    each((-90.0, 120.0, 62.0, 120.0), (300.0, -45.0, 300.0, 92.0), (560.0, 605.0, 398.0, 470.0))
  tab = start_game()
  player.point_at(tab, 230.0, 290.0)
  flick_to(tab, x, y)
  wait(1s)
  expect is_near(head(tab), near_x, near_y)
}

test "a mouse that's left on the paper doesn't take over from the keys after a pause" {
  set_time_limit(2m)

  tab = start_game()
  player.point_at(tab, 300.0, 290.0)
  go_left(tab)
  tab.press("p")
  tab.hover("Carry on")
  tab.press("escape")
  wait(1s)
  expect head(tab) == (62.0, 290.0)
}

type Steerer = nobody | mouse | flick | finger | finger_after_mouse | keys_after_mouse
type Meanwhile = rest | to_paper | off_paper | across_paper | to_paper_then_hidden | resize

// Steers her, with no time to get there, and returns where she'd end up without a pause.
fn steer_by(tab: BrowserTab, steerer: Steerer) -> (F64, F64) {
  if steerer is not :nobody | :finger { player.point_at(tab, 300.0, 218.0) }
  match steerer {
    :nobody => (230.0, 290.0)
    :mouse => (300.0, 218.0)
    :flick => {
      flick_to(tab, 600.0, 150.0)
      (398.0, 150.0)
    }
    :finger | :finger_after_mouse => {
      scale = pad_scale(tab)
      tab.finger_down(css(".pad"), 100.0, 100.0)
      tab.finger_move(css(".pad"), 100.0 + 80.0 * scale, 100.0)
      tab.finger_up()
      if steerer == :finger { (310.0, 290.0) } else { (380.0, 218.0) }
    }
    :keys_after_mouse => {
      tab.key_down("left")
      wait(200ms)
      (230.0 - 4.0 * 3.0 - 6.0 * 7.0, 290.0)
    }
  }
}

// The dialog's backdrop covers the whole window.
fn move_in_pause(tab: BrowserTab, x: F64, y: F64) { player.point_at(tab, x, y, over: "dialog") }

test "a pause changes where she goes only if the mouse that's steering moves to the paper" {
  set_time_limit(4m)

  steerer = Steerer.all[each(0..Steerer.all.size)]
  tab = start_game()
  tab.set_reduced_motion(true)
  var astray = List<(Meanwhile, (F64, F64))>()
  for meanwhile in Meanwhile.all {
    goal = steer_by(tab, steerer)
    tab.press("p")
    if meanwhile is :to_paper | :across_paper | :to_paper_then_hidden {
      move_in_pause(tab, 120.0, 400.0)
    }

    match meanwhile {
      :off_paper | :across_paper => move_in_pause(tab, -100.0, 400.0)
      :to_paper_then_hidden => {
        tab.hide()
        tab.show()
      }
      :resize => tab.resize(1100, 600)
      else => {}
    }

    wait(500ms)
    tab.press("escape")
    wait(1500ms)
    is_redirected = steerer is :mouse | :flick and meanwhile is :to_paper | :to_paper_then_hidden
    (x, y) = if is_redirected { (120.0, 400.0) } else { goal }
    if not is_near(head(tab), x, y) { astray.push((meanwhile, head(tab))) }

    if steerer == :keys_after_mouse { tab.key_up("left") }
    tab.click("Pause")
    tab.click("Start again")
    wait(200ms)
    expect head(tab) == (230.0, 290.0)
  }

  expect astray == []
}

test "a drag that goes on through a pause counts only for a mouse that ends on the paper" {
  set_time_limit(2m)

  (is_finger, x, ends_at) =
    each((true, 120.0, 300.0), (false, 120.0, 120.0), (false, -100.0, 300.0))
  tab = start_game()
  pad = css(".pad")
  scale = pad_scale(tab)
  if is_finger {
    tab.finger_down(pad, 270.0 * scale, 330.0 * scale)
    tab.finger_move(pad, 340.0 * scale, 330.0 * scale)
  } else {
    player.point_at(tab, 300.0, 290.0)
    tab.pointer_down()
  }

  tab.press("p")
  if is_finger {
    (across, down) = player.in_pixels(tab, x, 290.0, "dialog")
    tab.finger_move(css("dialog"), across, down)
  } else {
    move_in_pause(tab, x, 290.0)
  }

  tab.press("escape")
  wait(1s)
  expect is_near(head(tab), ends_at, 290.0)
}

test "the paper can move from under a resting mouse without steering her" {
  set_time_limit(2m)

  tab = start_game()
  player.point_at(tab, 480.0, 290.0)
  wait(1s)
  go_left(tab)
  tab.resize(700, 500)
  wait(1s)
  expect head(tab).0 == 62.0
}

test "a finger drags her from wherever it lands" {
  tab = open_blank_tab()
  tab.add_touch_screen()
  tab.visit("/")
  tab.click("Post the letter")
  scale = pad_scale(tab)
  tab.finger_down(css(".pad"), 50.0, 300.0)
  wait(500ms)
  expect is_near(head(tab), 230.0, 290.0)
  tab.finger_move(css(".pad"), 50.0 + 80.0 * scale, 300.0 - 40.0 * scale)
  wait(500ms)
  expect is_near(head(tab), 310.0, 250.0)

  // A touch that's interrupted and begun again elsewhere doesn't make her jump.
  tab.cancel_touch()
  tab.finger_down(css(".pad"), 20.0, 20.0)
  wait(500ms)
  expect is_near(head(tab), 310.0, 250.0)
}

test "a finger still drags her after another has brushed the stamp" {
  tab = start_game()
  pad = css(".pad")
  scale = pad_scale(tab)
  tab.finger_down(pad, 100.0, 300.0)
  tab.finger_down(pad, 400.0, 500.0, finger: 2)
  tab.finger_up(finger: 2)
  tab.finger_move(pad, 100.0 + 80.0 * scale, 300.0)
  wait(500ms)
  expect is_near(head(tab), 310.0, 290.0)
}

test "she moves by as much as the fingers slide, however they come and go" {
  set_time_limit(5m)

  tab = start_game()
  pad = css(".pad")
  scale = pad_scale(tab)
  var rng = random.new(1), fingers = Map<Int, (F64, F64)>(), goal = (230.0, 290.0)

  // In each stroke a finger lands, if it isn't down already, then slides, and then may lift.
  for stroke in 1..=60 {
    finger = rng.between(1, 3)
    (across, down) = (F64(rng.between(-30, 30)), F64(rng.between(-30, 30)))
    (x, y) = fingers.get(finger) else (160.0 + 50.0 * F64(finger), 300.0)
    if not fingers.has(finger) { tab.finger_down(pad, x * scale, y * scale, finger: finger) }
    tab.finger_move(pad, (x + across) * scale, (y + down) * scale, finger: finger)
    fingers[finger] = (x + across, y + down)
    if rng.below(2) == 0 {
      tab.finger_up(finger: finger)
      _ = fingers.swap_remove(finger)
    }

    goal = ((goal.0 + across).clamp(62.0, 398.0), (goal.1 + down).clamp(92.0, 470.0))
    if stroke % 4 == 0 {
      wait(1s)
      expect is_near(head(tab), goal.0, goal.1)
    }
  }
}

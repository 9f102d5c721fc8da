import test_tabs { BrowserTab, css, wait }
import ./player { commission, start_with, wait_for }
import ./windows { few_windows, is_in_window, is_inside }

with test_tabs

test "the note says what to do, then that it was missed, and starts afresh at the next office" {
  set_time_limit(2m)

  (wanted, task) = each(
    ("Bull’s-eye", "Lure the date circle onto the gold target, then dodge."),
    ("Pose", "Have her face in the gold wreath at the first thump."),
    ("Obliterator", "Waste ink so the clerk returns, then dodge his first try."),
  )

  tab = start_with(wanted)
  wait_for(tab, ".outline")
  expect tab.texts(css(".commission")) == ["{wanted}: {task}"]
  wait_for(tab, ".ink .die-obliterator")
  expect tab.texts(css(".commission")) == ["{wanted} missed. That costs her nothing."]
  wait_for(tab, ".arrival")
  expect commission(tab).ends_with(":")
}

test "dodging the clerk wins the obliterator, and starting again forgets it" {
  set_time_limit(4m)

  tab = start_with("Obliterator")
  wait_for(tab, ".stalker .arm")
  wait_for(tab, ".outline")
  player.walk_to_ring(tab)
  wait_for(tab, ".thump")
  expect tab.texts(css(".commission")) == ["Obliterator won! The collector adds 200 crowns."]

  wait_for(tab, ".arrival")
  tab.click("Pause")
  tab.click("Start again")
  expect commission(tab).ends_with(":")
  wait(3m)
  expect tab.texts(css("dt"))[3] == "0 commissions" and tab.count(css(".seal")) == 0
}

test "the wreath shows with the ring off, holds still, and can be won by the keys" {
  set_time_limit(2m)

  tab = start_with("Pose")
  tab.store(:local, "dodging-the-postmark", `{"has_sound":false,"shows_refuge":false}`)
  wait_for(tab, ".stalker")
  expect tab.count(css(".gold")) == 0
  wait_for(tab, ".outline")
  expect tab.count(css(".gold .wreath")) == 1 and tab.count(css(".ring")) == 0
  (x, y) = player.position(tab, ".gold")
  player.walk_to(tab, x, y)
  expect player.position(tab, ".gold") == (x, y)
  wait_for(tab, ".thump")
  expect tab.count(css(".gold")) == 0 and commission(tab) == "Pose won!"
}

test "keys that leave her beside the wreath ease her into it, unless she pauses" {
  set_time_limit(2m)

  is_pausing = each(false, true)
  tab = start_with("Pose")
  wait_for(tab, ".outline")
  (x, y) = player.position(tab, ".gold")
  player.walk_to(tab, x + if x < 230.0 { 35.0 } else { -35.0 }, y)
  if is_pausing {
    tab.press("p")
    tab.press("escape")
  }

  wait_for(tab, ".thump")
  expect (player.head(tab) == (x, y)) == not is_pausing
  expect commission(tab) == if is_pausing { "Pose missed." } else { "Pose won!" }
}

test "the target shows from the shadow to the thump, and a pause uses none of her time" {
  set_time_limit(2m)

  tab = start_with("Bull’s-eye")
  expect tab.count(css(".gold")) == 0
  wait_for(tab, ".stalker")
  (x, y) = player.position(tab, ".gold:has(.target)")
  tab.press("p")
  wait(1m)
  tab.click("Carry on")
  player.walk_to(tab, x, y, during: ".stalker")
  wait_for(tab, ".outline")
  expect player.position(tab, ".gold") == (x, y) and commission(tab) == "Bull’s-eye:"
  player.walk_to_ring(tab)
  wait_for(tab, ".thump")
  expect tab.count(css(".gold")) == 0 and commission(tab) == "Bull’s-eye won!"
}

test "the offices whose notes said that she won have the seals, and keep them after a reload"
    with Random = player.Luck { number: 1 } {
  set_time_limit(5m)

  tab = player.start_game()
  var winners = List<Text>()
  loop {
    wait_for(tab, ".outline, .gold, #cover")
    if tab.count(css("#cover")) > 0 { break }
    if tab.count(css(".gold .target")) > 0 {
      (x, y) = player.position(tab, ".gold")
      player.walk_to(tab, x, y, during: ".stalker")
      wait_for(tab, ".outline")
    }

    if tab.count(css(".gold .wreath")) > 0 {
      (x, y) = player.position(tab, ".gold")
      player.walk_to(tab, x, y)
    } else {
      player.walk_to_ring(tab)
    }

    wait_for(tab, ".thump")
    town = tab.texts(css("li[aria-current] span"))[1]
    if commission(tab).ends_with("won!") and not winners.has(town) { winners.push(town) }
  }

  tab.reload()
  tab.click("See your last envelope")
  expect winners.size == 5 and player.sealed_towns(tab) == winners
  expect tab.texts(css("dt"))[3] == "5 commissions" and tab.texts(css("dd"))[3] == "1,000"
  expect tab.texts(css(".best")) == ["Your best offer is {tab.texts(css("dd.total"))[0]}."]
}

test "a withdrawn commission says why" {
  expect title(:pose) + ending(:withdrawn) == "Pose withdrawn."
  expect advice(:pose, :withdrawn) == "There was no fair place for the gold."
}

test "a win brings sparks, a seal and a fanfare, and its note still fits" {
  set_time_limit(3m)

  tab = player.start_game(has_sound: true)
  player.start_again_for(tab, "Obliterator")
  wait(15s)
  wait_for(tab, ".outline:has(.edge[width='140'])")
  expect tab.count(css(".applause, .seal")) == 0
  player.point_at_ring(tab)
  wait_for(tab, ".thump")
  expect tab.texts(css(".applause")) == ["+200"] and tab.count(css(".commission .seal")) == 1
  expect tab.texts(css(".mirror q")) == ["One is a collector’s item."]
  expect tab.browser_messages().is_empty()
  wait(1300ms)
  expect tab.count(css(".applause")) == 0

  tab.set_reduced_motion(true)
  for (width, height) in few_windows { expect can_be_read(tab, width, height) }
}

// Whether all of its words are on the note, which is in the window, and beside or above the stamp.
fn can_be_read(tab: BrowserTab, width: Int, height: Int) -> Bool {
  tab.resize(width, height)
  (note, stage) = (tab.bounding_box(css(".commission")), tab.bounding_box(css(".stage")))

  is_in_window(note, width, height)
    and is_inside(tab.bounding_box(css(".commission p")), note)
    and not tab.overflows_horizontally(css(".commission"))
    and not note.overlaps(stage)
    and note.y < stage.y + stage.height
}

test "the commission can be read in every round, and doesn't cover the stamp" {
  set_time_limit(5m)

  tab = start_with(each("Bull’s-eye", "Pose", "Obliterator"))
  for _ in 0..4 {
    wait_for(tab, ".outline")
    for (width, height) in few_windows { expect can_be_read(tab, width, height) }
    wait_for(tab, ".thump")
  }
}

test "the arrival slip stays above the picture" {
  tab = start_with("Obliterator")
  tab.set_reduced_motion(true)
  (width, height) = each((320, 568), (1280, 720))
  tab.resize(width, height)
  (slip, stage) = (tab.bounding_box(css(".arrival")), tab.bounding_box(css(".stage")))

  // The picture begins 94 units down, and a tilted corner of the slip may dip a little into it.
  expect (slip.y + slip.height - stage.y) / player.pad_scale(tab) < 98.0
}

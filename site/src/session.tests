import test_tabs { css, wait }
import ./player { start_game, wait_for }

with test_tabs

test "an outline doesn't come and go unseen when the frames stall" {
  tab = start_game()
  wait_for(tab, ".outline")
  tab.set_frame_rate(1)
  var seconds_outlined = 0
  while tab.count(css(".ink .print")) == 0 {
    seconds_outlined += tab.count(css(".outline"))
    wait(1s)
  }

  // The first outline lasts for 1.7 seconds of play, and a frame plays at most a tenth of a second.
  // The tab draws an extra frame for each wait, so those 17 frames come two to a second.
  expect seconds_outlined == 9
}

test "the game keeps real time, whatever the screen's rate" {
  tab = start_game()
  tab.set_frame_rate(each(10, 60, 144))

  // The letter arrives for 2.2 seconds, the die stalks her for 1.1, and its outline shows for 1.7.
  wait(4900ms)
  expect tab.count(css(".outline")) == 1 and tab.count(css(".ink .print")) == 0
  wait(300ms)
  expect tab.count(css(".outline")) == 0 and tab.count(css(".ink .print")) == 1
}

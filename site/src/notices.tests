import test_tabs { css, wait }
import ./player { start_game, wait_for }

with test_tabs

test "the first office announces itself, and its commission" {
  wanted = each("Bull’s-eye", "Pose", "Obliterator")
  tab = player.start_with(wanted)
  expect tab.texts(css(".notice > *"))
    == ["Great Ormolu", "28 March 1887 · 8% must be inked", "The collector’s commission: {wanted}"]
}

test "with enough ink, the letter goes on and the clerk stays away" {
  tab = start_game()
  player.spread_three_marks(tab)

  // The marks' areas are 9,161, 9,881 and 6,843, and 1,000 to 1,900 of that hangs over the edge.
  // That leaves between 9.3% and 9.7% of the stamp's 257,600.
  wait_for(tab, ".verdict")
  expect tab.texts(css(".notice > *")) == ["Passed", "9% inked, and 8% required"]
  wait(2s)
  expect tab.texts(css(".notice b")) == ["Port Drizzle"]
  wait_for(tab, ".stalker")
  expect tab.count(css(".arm")) == 0
}

test "with too little ink, the clerk tries three times by hand and then gives up" {
  tab = start_game()
  for complaint in ["“I’ll do it myself!”", "“Hold still, madam!”", "“This is my tea break!”"] {
    wait_for(tab, ".verdict")
    expect tab.texts(css(".short b")) == [complaint]
    wait_for(tab, ".arm")
  }

  wait_for(tab, ".verdict")
  expect tab.texts(css(".short b")) == ["“Oh, just send it on.”"]
  expect tab.count(css(".ink .die-obliterator")) == 3
  wait(2s)
  expect tab.texts(css(".notice b")) == ["Port Drizzle"]
}
